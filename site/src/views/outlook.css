/* Here the plan is under this panel, so its slider would jump if the words made the panel grow. */
@media (max-width: 640px) {
  .outlook { min-height: 22rem; align-content: space-between }
}
