.hints {
  container-type: inline-size;
  display: grid;
  grid-auto-columns: minmax(0, 1fr);
  grid-auto-flow: column;
  gap: 0.3rem;
  margin: 0;
  padding: 0;
}

li {
  position: relative;
  display: grid;
  place-content: center;
  height: 2.75rem;
  margin: 0;
  border-radius: 0.5rem;
  font-size: 0.75rem;
  line-height: 1.4;
}

.clear { background: var(--paper); color: var(--ink); animation: pop 200ms }
.half-heard { border: 1.5px dashed var(--haze); background: #ffffff14; animation: pop 200ms }
.answer { background: var(--gold); box-shadow: inset 0 0 0 2px var(--paper); font-weight: 700 }

.to-come {
  background: linear-gradient(90deg, #f6c35c44 var(--filled), #ffffff0d 0);
  color: var(--haze);
}

/* Where there's no room for the words, the icons stand in for them. */
@container (width < 44rem) {
  li { grid-auto-flow: column; gap: 2px; height: 1.75rem; font-size: min(0.68rem, 3.7cqw) }
  li :global(.fact) { font-size: 0 }
  li :global(svg) { font-size: min(0.9rem, 4cqw) }
}
