.fact {
  display: inline-flex;
  align-items: center;
  gap: 0.3em;
  padding: 0 0.4em;
  border-radius: 0.3rem;
  white-space: nowrap;
  transition: background-color 300ms, color 300ms;
}

.lit { background: var(--green); color: white }
