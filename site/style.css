@import "stet/look";

@palette { color: #c9862b; gray: warm }

:root {
  --font-sans: "Iowan Old Style", "Palatino Linotype", Palatino, Charter, "Liberation Serif", serif;
  --font-heading: var(--font-sans);
  --font-size: 1.0625rem;
  --radius: 8px;

  /* The cellar is dark, and whatever is written on paper has the class `light`. */
  --background: light-dark(#f6edd9, #170f0c);
  --card: light-dark(#f6edd9, #221713);
  --popover: light-dark(#f6edd9, #291c17);
  --muted: light-dark(#f2e8d1, #2e211a);
  --border: light-dark(#d9c7a3, #43322779);
  --foreground: light-dark(#2e1c12, #f3e7d1);
  --candle: light-dark(#7d2230, #f0c674);
  --followed: light-dark(#0c9c8a, #4fe3d0);
  --laurel: light-dark(#456b1f, #b3d47c);
  --muted-foreground: light-dark(#66513c, #c0ab8e);
}

h1, h2, h3, p { margin: 0 }
body { font-variant-numeric: lining-nums }

.wood-oak { --wood: #b0824a }
.wood-chestnut { --wood: #7d5230 }
.wood-cherry { --wood: #a84a33 }
.wood-mulberry { --wood: #a07a22 }
.wood-acacia { --wood: #dcbd72 }
.wood-juniper { --wood: #87855c }

.seal-plain { --seal: #7f8a76; --on-seal: #0e130b }
.seal-kitchen { --seal: #b99468; --on-seal: #24160a }
.seal-red { --seal: #c2392b; --on-seal: #fff }
.seal-silver { --seal: #c3cad1; --on-seal: #1d2329 }
.seal-gold { --seal: #eab935; --on-seal: #2d1f00 }
.seal-heirloom { --seal: #8553c2; --on-seal: #fff }

.page { max-width: 1400px; margin-inline: auto; padding: 14px clamp(10px, 2vw, 24px) 56px }
.desk, .cellar-side, .papers { display: grid; grid-template-columns: minmax(0, 1fr); gap: 10px }

@media (min-width: 1000px) {
  .desk { grid-template: auto 1fr / minmax(0, 1fr) 370px; column-gap: 18px; align-items: start }

  /* This side sticks by the paper's foot, so a tall paper scrolls until its buttons are in view.
     Around a shorter one it's a window high, which leaves the paper room to stick by its top. */
  .paper-side {
    --below-paper: 0px;
    grid-row: span 2;
    align-self: end;
    position: sticky;
    bottom: calc(-1 * var(--below-paper));
    min-height: min(100%, 100dvh - 10px + var(--below-paper));
  }
  .papers { position: sticky; top: 10px }

  /* The market hangs below the paper, and needn't be in view. */
  .paper-side:has(.market) {
    --market-height: 16rem;
    --below-paper: calc(10px + var(--market-height));
  }
  .papers > .market { min-height: var(--market-height) }
}

/* On a phone the cellar comes first, with the plan directly below it. */
@media (max-width: 640px) {
  .cellar-side, .paper-side, .papers { display: contents }
  .cellar-side > .stairs { order: -2 }
  .papers > .paper { order: -1 }
}

.paper {
  --primary: #7d2230;
  --secondary: #e7d8b8;
  --accent: #dfcda7;
  --primary-hover: #661a26;
  --primary-foreground: #fff6e4;
  display: grid;
  grid-template-columns: minmax(0, 1fr);
  gap: 12px;
  padding: 16px 20px 20px;
  border-radius: 14px;
  background: var(--card);
  color: var(--foreground);
  accent-color: var(--primary);
  box-shadow: inset 0 0 50px #b0823a30;
}
.paper h2 { font-size: 1.5rem; font-style: italic; font-weight: 400; outline: 0 }

.panel {
  display: grid;
  grid-template-columns: minmax(0, 1fr);
  gap: 8px;
  padding: 12px 16px;
  border: 1px solid var(--border);
  border-radius: 14px;
  background: var(--card);
}
.panel > header { display: flex; flex-wrap: wrap; align-items: baseline; gap: 0 14px }
.panel > header h2 {
  font-size: 1.15rem;
  font-style: italic;
  font-weight: 400;
  color: var(--candle);
}

dialog.paper {
  width: min(820px, 100vw - 16px);
  max-width: none;
  padding: 20px clamp(14px, 3vw, 28px);
}
dialog.paper > * { margin-block: 0 }
dialog::backdrop { background: #0b0605b8 }
.paper > footer {
  display: flex;
  flex-wrap: wrap;
  align-items: center;
  justify-content: end;
  gap: 10px;
}

.choices {
  display: grid;
  grid-template-columns: repeat(auto-fit, minmax(var(--choice-width, 70px), 1fr));
  gap: 6px;
  margin: 0;
  padding: 0;
  border: 0;
}
.page > .alert { margin-bottom: 10px }
