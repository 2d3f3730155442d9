.ledger { --row-background: var(--paper); font-size: 0.95rem }

.said {
  position: relative;
  display: inline-flex;
  align-items: center;
  gap: 0.4em;
  color: var(--green);
  vertical-align: middle;
}

.said.wrong { color: var(--red) }
.said span { color: var(--ink) }

/* The table would break a figure wherever it ran out of room. */
.figure { white-space: nowrap }

.asked {
  padding: 0.1em 0.45em;
  border-radius: 0.3rem;
  background: var(--gold);
  color: var(--ink);
  white-space: nowrap;
}

i { font: italic 1.05rem var(--serif) }
