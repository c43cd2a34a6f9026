/* Each row is 128px high, and the background draws a plank under it. */
.shelf {
  display: grid;
  grid-template-columns: repeat(auto-fill, minmax(46px, 1fr));
  grid-auto-rows: 128px;
  background: repeating-linear-gradient(#0000 0 100px, #8a6238 100px 103px, #50351f 103px 124px, #0005 124px, #0000 128px);
}
button {
  display: grid;
  grid-template-rows: 100px 24px;
  place-items: end center;
  align-content: start;
  gap: 0;
  padding: 0;
  font-size: 0.8rem;
  text-align: center;
}
button :global(svg) { width: 36px; height: 88px; transition: translate 0.15s }
button:hover :global(svg) { translate: 0 -5px }
