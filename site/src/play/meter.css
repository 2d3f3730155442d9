.meter {
  display: grid;
  grid-template-columns: 1fr auto;
  gap: 0.2rem;
  color: var(--haze);
  font-size: 0.9rem;
}

p { margin: 0; white-space: nowrap }

b {
  display: inline-block;
  min-width: 1.3em;
  color: var(--paper);
  font: 700 1.25rem/1.2 var(--serif);
}

i { font: italic 1.05rem var(--serif) }

.reading { overflow: hidden; text-overflow: ellipsis }
.gain { min-width: 2.4em; color: var(--mint) }
.loss { min-width: 1.6em; color: var(--coral) }

.track {
  grid-column: 1 / -1;
  height: 0.6rem;
  border-radius: 1rem;
  background:
    linear-gradient(90deg, transparent var(--filled), #43334f 0),
    linear-gradient(90deg, var(--gold), var(--coral) 40%, #ff3b57);
}

@media (width < 54rem), (height < 30rem) {
  .meter { font-size: 0.8rem }
  b { font-size: 1rem }
  i { display: none }
}
