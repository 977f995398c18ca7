section { z-index: 1; }

dl { display: grid; grid-template-columns: minmax(0, 1fr); gap: 0.1rem; margin: 0; font-size: 1rem; }
dl > div { position: relative; display: grid; grid-template-columns: minmax(0, 1fr) 3ch; }
dt, dd { margin: 0; color: inherit; font: inherit; line-height: 1.43rem; }
dt { display: flex; align-items: baseline; }
dd { justify-self: end; }

/* Each swatch fills with its color as that enclosure fills with animals. */
div:not(.total) > dt::before {
  content: "";
  flex: none;
  width: 1.9rem;
  height: 0.7rem;
  margin-right: 0.6rem;
  border: 1px solid var(--pigment);
  border-radius: 1rem 0;
  background: linear-gradient(90deg, var(--pigment) var(--filled), transparent 0);
  opacity: 0.8;
}

/* A name's button has the same box when it's bold, and its whole row can be touched. */
button, button:enabled:hover {
  flex: 1;
  min-width: 0;
  min-height: 0;
  padding: 0;
  border: 0;
  border-radius: 0.2rem;
  background: none;
  text-decoration: underline dotted var(--pigment);
  text-underline-offset: 0.2em;
}

button::after { content: ""; position: absolute; inset: -0.05rem 0; }
button[aria-pressed="true"] { font-weight: 700; }

dl > div:has([aria-pressed="true"]) {
  --tint: color-mix(in srgb, var(--pigment) 24%, transparent);
  border-radius: 1rem;
  background: var(--tint);
  box-shadow: -0.5rem 0 var(--tint), 0.5rem 0 var(--tint);
}

.corral { --pigment: var(--storm); }

.total {
  margin-top: 0.3rem;
  padding-top: 0.3rem;
  border-top: 1px solid var(--soft-ink);
  font-style: italic;
}

/* A high-contrast theme drops the tint, so there the row is ringed, in the theme's own colors. */
@media (forced-colors: active) {
  button[aria-pressed="true"] { forced-color-adjust: auto; }

  button[aria-pressed="true"]::after {
    inset-inline: -0.5rem;
    border: 2px solid Highlight;
    border-radius: 1rem;
  }
}
