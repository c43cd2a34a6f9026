.choice {
  position: relative;
  display: block;
  width: auto;
  margin: 0;
  padding: 6px 2px;
  border: 1px solid var(--border);
  border-radius: var(--radius);
}
.choice:has(:checked) {
  border-color: var(--primary);
  box-shadow: 0 0 0 1px var(--primary);
  background: #fffaee;
}
.choice:has(:focus-visible) { outline: 2px solid var(--ring); outline-offset: 2px }
input {
  position: absolute;
  inset: 0;
  width: 100%;
  height: 100%;
  margin: 0;
  opacity: 0;
  cursor: pointer;
}
.face { display: grid; justify-items: center; line-height: 1.25; text-align: center }
