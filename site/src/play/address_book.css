.book {
  display: grid;
  grid-template-rows: auto 1fr;
  height: 100%;
  padding: 0.8rem 0.8rem 0.5rem;
  border-left: 0.7rem solid #7d2637;
  border-radius: 0.5rem 1.1rem 1.1rem 0.5rem;
  background: repeating-linear-gradient(transparent 0 27px, #2b1d330d 27px 28px), var(--old-paper);
  box-shadow: inset 10px 0 12px -8px #0006;
  color: var(--ink);
}

header {
  display: flex;
  align-items: baseline;
  justify-content: space-between;
  padding: 0 0.3rem 0.6rem;
}

h2 { font: italic 700 1.3rem var(--serif) }
header p { color: var(--faded-ink); font-size: 0.85rem }

.headings { display: none }

ol {
  position: relative;
  min-height: calc(var(--cards) * 3.4rem);
  max-height: calc(var(--cards) * 5.25rem);
  margin: 0;
  padding: 0;
}

.entry {
  position: absolute;
  inset: 0 0 auto;
  z-index: calc(9 - var(--rank));
  display: grid;
  grid-template: "name chance" auto "facts facts" auto / 1fr auto;
  align-content: center;
  align-items: center;
  height: calc(100% / var(--cards) - 6px);
  margin: 0;
  padding: 0 0.7rem 0 0.45rem;
  overflow: hidden;
  border-radius: 0.5rem;
  background: var(--paper);
  box-shadow: 0 1px 3px #4a2c1040;
  translate: 0 calc(var(--rank) * (100% + 6px));
  transition: translate 450ms cubic-bezier(0.2, 1.15, 0.4, 1), background-color 450ms;
}

/* Letting go says this card from the moment that its hint comes, so it can't take time to slide. */
.top { box-shadow: 0 0 0 2px var(--ink), 0 5px 12px #4a2c1050; transition: none }

.bar {
  position: absolute;
  inset: 0 auto 0 0;
  z-index: -1;
  background: #f6c35c55;
  transition: width 450ms;
}

.top .bar { background: #f6c35ccc }

.revealed { box-shadow: 0 0 0 2px var(--green) }
.revealed .bar { background: var(--mint) }

.name {
  grid-area: name;
  padding-left: 0.3rem;
  font: 700 1.2rem/1.25 var(--serif);
  white-space: nowrap;
}

.chance { grid-area: chance; font: 700 1.3rem/1 var(--serif); text-align: right }

.facts {
  grid-area: facts;
  display: grid;
  grid-template-columns: 1.1fr 1fr 1fr 1.1fr;
  justify-items: start;
  font-size: 0.8rem;
}

.out { background: #e4d6ba; box-shadow: none; color: var(--faded-ink) }
.out .name { text-decoration: line-through 2px var(--red) }

.out .chance {
  color: var(--red);
  font: 700 0.7rem/1 var(--font-sans);
  text-transform: uppercase;
  rotate: -5deg;
}

@media (width >= 54rem) and (height < 38rem) {
  .book { overflow-y: auto }
  ol { min-height: calc(var(--cards) * 3rem) }
}

/* On a phone each card is one line, and its facts are icons under their topics' names. */
@media (width < 54rem), (height < 30rem) {
  .book {
    --column: clamp(1.9rem, 11.5cqw, 3.2rem);
    --chance: 2.5rem;
    container-type: inline-size;
    padding: 0.15rem 0.5rem;
    border-left-width: 0.4rem;
  }

  header { display: none }
  ol { min-height: calc(var(--cards) * 1.65rem); max-height: calc(var(--cards) * 3.2rem) }
  .entry { grid-template: "name facts chance" / minmax(0, 1fr) auto var(--chance); padding: 0 0.4rem 0 0.1rem }
  .name, .chance { font-size: min(0.95rem, 4.9cqw) }
  .out .chance { font-size: 0.5rem }
  .facts, .headings { display: grid; grid-template-columns: repeat(4, var(--column)); justify-items: center }

  .headings {
    justify-content: end;
    margin: 0 0 2px;
    padding-right: calc(var(--chance) + 0.4rem);
    font-size: clamp(0.56rem, 3.2cqw, 0.75rem);
    line-height: 1.3;
  }

  .asked { border-radius: 0.2rem; background: var(--mint); box-shadow: 0 0 0 1px var(--mint) }
  .facts :global(.fact) { gap: 0; padding: 2px 4px; font-size: 0 }
  .facts :global(svg) { font-size: 0.95rem }
}

/* On its side, the book is no taller than the window. */
@media (height < 30rem) and (orientation: landscape) {
  .book { overflow-y: auto }
  ol { min-height: calc(var(--cards) * 1.55rem) }
}
