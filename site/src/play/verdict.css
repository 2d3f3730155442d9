.verdict {
  --tone: var(--mint);
  display: flex;
  align-items: center;
  justify-content: space-between;
  gap: 0.5rem;
  padding: 0.2rem 1.2rem;
  border: 2px solid var(--tone);
  border-radius: 1.1rem;
  background: var(--dusk);
}

.wrong { --tone: var(--coral) }

p { display: grid; margin: 0 }
strong { color: var(--tone); font: italic 700 1.6rem/1.2 var(--serif) }
small { color: var(--paper); font-size: 0.9rem; line-height: 1.2 }

@media (width < 64rem) {
  .verdict { padding: 0.2rem 0.6rem }
  strong { font-size: 1.05rem }
  small { font-size: 0.75rem }
  .verdict button { padding-inline: 0.6rem; font-size: 0.85rem }
}

@container (width < 19.5rem) {
  strong { font-size: 0.95rem }
  .verdict button { width: 4.6rem; padding-inline: 0.3rem; white-space: normal }
  .verdict button :global(svg) { display: none }
}
