.woods { --choice-width: 104px }
.plank {
  width: 70%;
  height: 14px;
  margin-block: 3px;
  border-radius: 4px;
  background: repeating-linear-gradient(176deg, #0000 0 3px, #0002 3px 4px), var(--wood);
}
.woods small { font-size: 0.8rem }
.casks { --choice-width: 88px }
.casks b, .casks small { font-size: 0.8rem }
