.help { color: var(--ink) }
h2 { outline: none; font: italic 700 1.7rem var(--serif) }

.note {
  margin: 0.6rem 0.8rem 1.2rem;
  padding: 1em 1.1em;
  background: #ffe79a;
  box-shadow: 0 5px 10px #4a2c1038;
  font: 1.08rem/1.3 var(--serif);
  rotate: -1.5deg;
}

.note h3 { font: italic 700 1.25em var(--serif) }
.note p { margin: 0.4em 0 0 }
.note b { color: var(--red) }

@media (width < 54rem), (height < 42rem) {
  .note { margin: 0.2rem 0.5rem 0.6rem; padding: 0.3em 0.8em 0.6em; font-size: 0.9rem }
  .note h3 { display: none }
}

@media (width < 54rem) and (height < 40rem), (height < 30rem) {
  .note { margin: 0 0.2rem 0.4rem; padding: 0.2em 0.6em; font-size: 0.78rem; line-height: 1.15; rotate: -0.7deg }
  .note p { margin: 0 }
}
