.topics {
  display: grid;
  grid-template-columns: auto repeat(4, minmax(0, 1fr));
  gap: 0.4rem;
  height: 2.5rem;
}

.questions-left {
  display: flex;
  align-items: center;
  gap: 0.4em;
  width: 8.2rem;
  margin: 0;
  color: var(--haze);
  font-size: 0.9rem;
  line-height: 1.1;
}

.questions-left b { color: var(--gold); font: 700 1.5rem/1 var(--serif) }
.spent b { color: inherit }

.topic {
  display: flex;
  align-items: center;
  justify-content: center;
  gap: 0 0.5em;
  border: 1.5px solid var(--gold);
  border-radius: 0.6rem;
  background: var(--dusk);
  color: var(--paper);
  cursor: pointer;
  touch-action: none;
  user-select: none;
  -webkit-user-select: none;
  -webkit-touch-callout: none;
}

/* If a touch began on a word that's then replaced, the button wouldn't hear it end. */
.topic * { pointer-events: none }

.topic:focus-visible { outline: 2px solid var(--paper); outline-offset: 1px }
.topic[aria-pressed="true"] { border-color: var(--mint); background: var(--mint); color: var(--ink) }

.rested-on { outline: 3px solid var(--paper) }

.topic[aria-disabled="true"] {
  border: 1.5px dashed #ffffff40;
  background: none;
  color: var(--haze);
  opacity: 0.5;
  cursor: not-allowed;
}

strong { font: 700 1.1rem/1.1 var(--serif) }
small { color: inherit; font-size: 0.7rem; font-weight: 700; line-height: 1.1 }
kbd { border-color: #ffffff40; background: none; color: var(--haze) }

@container (width < 36rem) {
  .topics { gap: 0.25rem; height: 2.25rem }
  .questions-left { width: 4.1rem; gap: 0.3em; font-size: 0.66rem }
  .topic { flex-direction: column }
  kbd { display: none }
  strong { font-size: min(1rem, 5cqw) }
  small { font-size: min(0.66rem, 4cqw) }
}

@container (width < 18.5rem) {
  .topics { gap: 0.15rem }
  .questions-left { width: 3.5rem; font-size: 0.58rem }
  .questions-left b { font-size: 1.2rem }
}
