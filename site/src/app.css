.page {
  min-height: 100dvh;
  padding: 0 max(1.25rem, 50vw - 42rem) 1.25rem;
  background: radial-gradient(120% 70% at 30% 0%, var(--dusk), var(--night));
  color: var(--paper);
}

.party {
  display: grid;
  grid-template-columns: minmax(0, 1fr) 27rem;
  gap: 1.25rem;
}
