.hold {
  display: grid;
  place-content: center;
  gap: 0;
  width: 100%;
  border-radius: 1.1rem;
  background: linear-gradient(#ffd985, var(--gold));
  box-shadow: 0 6px 0 #a8702a;
  color: var(--ink);
  text-align: center;
  cursor: pointer;
  touch-action: none;
  user-select: none;
  -webkit-user-select: none;
  -webkit-touch-callout: none;
  transition: translate 80ms, box-shadow 80ms;
}

.hold:focus-visible { outline: 2px solid var(--paper); outline-offset: 2px }

.hold.held {
  translate: 0 5px;
  background: linear-gradient(var(--coral), #ffa58c);
  box-shadow: 0 1px 0 var(--red), 0 0 2.5rem #ff857155;
}

small { color: inherit; font-size: 0.875rem; font-weight: 600 }
strong { font: italic 700 1.9rem/1.2 var(--serif) }

@media (width < 54rem), (height < 30rem) {
  strong { font-size: 1.5rem }
}

@container (width < 18.5rem) {
  small { font-size: 0.7rem }
  strong { font-size: 1.2rem }
}
