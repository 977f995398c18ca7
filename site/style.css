@import "stet/look";
@import "./layouts.css";

@palette { color: #3c4660 }

:root {
  --font-sans: "Iowan Old Style", "Palatino Linotype", Palatino, Georgia, "Liberation Serif", serif;
  --font-heading: var(--font-sans);
  --font-size: 17px;
  --ink: #2c3347;
  --soft-ink: #545c74;
  --storm: #586682;
  --shade: #4a5fa5;
  --timber: #5b4c48;
  --snow: #f5f5f7;
}

/* It's a painting of snow, so the browser isn't to darken it. */
:root, main { color-scheme: only light; }

/* The five pigments are spaced around the color wheel, so that together they make gray. */
.cloudberry { --pigment: #e59a12; }
.lingon { --pigment: #cc2f4a; }
.heather { --pigment: #8150b4; }
.tarn { --pigment: #1d6fc2; }
.juniper { --pigment: #14906f; }

body {
  background: var(--snow);
  font-variant-numeric: lining-nums tabular-nums;
}

p { margin: 0; color: var(--soft-ink); line-height: 1.35; }

button {
  border: 1px solid #2c334740;
  border-radius: 2rem;
  background: #ffffff70;
  color: var(--ink);
}

button:enabled:hover { background: white; }

/* A button's box doesn't depend on its label, so it stays under the pointer when that changes. */
.row { display: grid; }

.row button {
  height: var(--control-height);
  padding-inline: 0;
  line-height: 0.9;
  white-space: normal;
}
