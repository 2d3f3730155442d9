.report {
  --background: var(--paper);
  --border: #dccdb0;
  display: grid;
  grid-template-columns: minmax(0, 1fr);
  gap: 1.4rem;
  max-width: 62rem;
  margin: 0 auto;
  padding: 1.5rem clamp(0.9rem, 4vw, 2.5rem) 0;
  border-radius: 0.4rem;
  background: var(--paper);
  color: var(--ink);
  animation: deliver 500ms ease-out;
}

.dateline {
  display: flex;
  justify-content: space-between;
  padding-bottom: 0.4rem;
  border-bottom: 4px double var(--ink);
  font: 700 clamp(0.7rem, 2.6vw, 0.9rem) var(--serif);
  letter-spacing: 0.1em;
  text-transform: uppercase;
}

h2 {
  margin: 1.2rem 0 0;
  outline: none;
  font: 700 clamp(1.7rem, 5vw, 2.7rem) / 1.08 var(--serif);
  text-align: center;
  text-wrap: balance;
}

.totals {
  display: grid;
  grid-template-columns: repeat(4, 1fr);
  gap: 0.7rem 0;
  margin: 0;
  padding: 0.8rem 0;
  border-block: 1px solid var(--ink);
  text-align: center;
}

dt { color: var(--faded-ink); font-size: 0.85rem }
dd { margin: 0; font: 700 2rem/1.1 var(--serif) }

footer {
  position: sticky;
  bottom: 0;
  z-index: 5;
  display: flex;
  flex-wrap: wrap;
  align-items: center;
  gap: 0.4rem 0.6rem;
  padding: 0.7rem 0;
  border-top: 1px solid var(--ink);
  background: var(--paper);
}

footer button { min-height: 2.9rem }
.best { margin: 0 0 0 auto; font: italic 1.1rem var(--serif) }

@media (width < 40rem) {
  footer { position: static; display: grid }
  .best { margin: 0 auto }
  .totals { grid-template-columns: 1fr 1fr }
}

@keyframes deliver { from { opacity: 0; translate: 0 2rem } }
