.replays {
  --yours: #fdeab9;
  --next: #ebe3f3;
  display: grid;
  grid-template-columns: minmax(0, 1fr);
  gap: 0.5rem;
}

h3 { font: italic 700 1.45rem/1.15 var(--serif) }

.replay { display: grid; grid-template-columns: 5fr 4fr; gap: 1rem 2rem }

figure { margin: 0 }

figcaption {
  display: flex;
  flex-wrap: wrap;
  justify-content: center;
  gap: 0 1rem;
  color: var(--ink);
  font-size: 0.85rem;
}

figcaption span::before {
  content: "";
  display: inline-block;
  width: 1.3em;
  margin: 0 0.4em 0.25em 0;
}

.actual::before { border-top: 3px solid var(--green) }
.mistaken::before { border-top: 3px dashed var(--red) }

.account { display: grid; align-content: start; gap: 0.6rem; font-size: 0.95rem }
.account > div { padding: 0.8rem 1rem; border-radius: 0.5rem }
.yours { background: var(--yours) }
.next { background: var(--next) }

.question {
  grid-column: 1 / -1;
  display: grid;
  grid-template-columns: subgrid;
  row-gap: 0.5rem;
  padding: 0.8rem 1rem;
  border: 2px solid var(--gold);
  border-radius: 0.5rem;
  font-size: 0.95rem;
}

dl { display: grid; grid-template-columns: repeat(4, 1fr); gap: 0; margin: 0.4rem 0 0; text-align: center }
dl > div { padding: 0.2rem 0; border-radius: 0.5rem }
dt { color: var(--ink); font-size: 0.85rem }
dd { margin: 0; font: 700 1.3rem/1.2 var(--serif) }
.asked { background: var(--gold) }

details { grid-column: 1 / -1; font-size: 0.95rem }

/* Tabbing here mustn't leave it under the report's footer. */
summary { scroll-margin-bottom: 5rem }

h4 {
  margin: 0 0 0.2rem;
  font: 700 0.75rem var(--font-sans);
  letter-spacing: 0.06em;
  text-transform: uppercase;
}

blockquote {
  margin: 0.3rem 0;
  padding: 0;
  border: 0;
  color: inherit;
  font: italic 1.2rem/1.25 var(--serif);
}

@media (width < 48rem) {
  .replay { grid-template-columns: minmax(0, 1fr) }
}
