@import "stet/look";

@palette { color: #b83a4b; gray: warm }

:root {
  --night: #1c1326;
  --dusk: #33243f;
  --haze: #c5b3cf;
  --paper: #fff9ec;
  --old-paper: #efe2c6;
  --ink: #2b1d33;
  --faded-ink: #6b5d68;
  --gold: #f6c35c;
  --coral: #ff8571;
  --mint: #8fe0bb;
  --red: #b83a4b;
  --green: #17705c;
  --serif: "Iowan Old Style", "Palatino Linotype", Palatino, Georgia, "Liberation Serif", serif;
  --font-heading: var(--serif);
  --radius: 12px;
}

html, body { background: var(--night) }
dialog { width: 40rem; background: var(--paper) }

/* A notice would otherwise inherit the page's cream, and blend into the report's paper. */
.toast { border: 1px solid var(--ink); color: var(--ink); overflow-wrap: anywhere }

/* On a phone, the report's buttons are in the corner where notices would go. */
@media (width < 54rem) {
  .toasts { --toasts-inset: 3rem 1rem auto auto }
}

/* At the party, the picture is all that a notice may cover, and that has room for the newest one. */
.at-party .toast:not(:first-child) { display: none }
.toasts.at-party { --toasts-inset: 3rem auto auto 1rem; max-width: 14rem }

@supports (anchor-name: --stage) {
  .stage { anchor-name: --stage }

  .toasts.at-party {
    --toasts-inset: auto auto calc(anchor(bottom) + 0.4rem) calc(anchor(left) + 0.4rem);
    position-anchor: --stage;
    max-width: calc(anchor-size(width) - 0.8rem);
  }
}

button.golden {
  flex: none;
  min-height: 2.9rem;
  padding-inline: 1.2rem;
  border: 0;
  background: var(--gold);
  color: var(--ink);
  font-size: 1rem;
  font-weight: 700;
}

button.golden:focus-visible { outline-color: var(--coral) }
button.golden:hover { background: #ffd985 }

@keyframes pop {
  from { opacity: 0; scale: 0.85 }
}

@media (prefers-reduced-motion: reduce) {
  *, ::before, ::after { animation: none !important; transition: none !important }
}
