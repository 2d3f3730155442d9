.masthead { display: flex; align-items: center; gap: 1rem; height: 4rem }

h1 { margin: 0 auto 0 0; font: italic 700 1.8rem/1 var(--serif) }
h1 span { color: var(--gold) }

.progress { display: flex; gap: 0.35em; margin: 0; padding: 0; font-size: 0.8rem }

li {
  display: grid;
  place-content: center;
  width: 2em;
  height: 2em;
  margin: 0;
  border-radius: 50%;
  background: #ffffff14;
  color: var(--haze);
  font-weight: 700;
}

li[aria-current] { box-shadow: inset 0 0 0 2px var(--gold); color: var(--gold) }
.right { background: var(--mint); color: var(--ink); animation: pop 300ms }
.wrong { background: var(--coral); color: var(--ink); animation: pop 300ms }

.score { margin: 0; color: var(--haze); white-space: nowrap }
.score b { color: var(--gold); font: 700 1.7em/1 var(--serif) }

.tools { display: flex }

button {
  display: grid;
  place-content: center;
  width: 2.5rem;
  height: 2.5rem;
  border-radius: 50%;
  color: var(--haze);
  font-size: 1.2rem;
}

button:hover { background: #ffffff14; color: var(--paper) }

@media (width < 54rem), (height < 30rem) {
  button { width: 1.9rem }
  .masthead { gap: 0.4rem; height: 2.75rem }
  h1 { font-size: clamp(0.9rem, 3.4vw, 1.4rem) }
  .progress { gap: 2px; font-size: 0.55rem }
  .score { font-size: 0.7rem }
}

/* A score of three digits has to fit beside a scroll bar. */
@media (width < 21rem) {
  .masthead { gap: 0.2rem }
}
