.page {
  min-height: 100dvh;
  padding: 0 max(1.25rem, 50vw - 42rem) 1.25rem;
  background: radial-gradient(120% 36rem at 30% 0%, var(--dusk), var(--night));
  color: var(--paper);
}

/* Just after the help closes, only the hold button hears a press, which may last and become a hold. */
.leaving-help :global(*) { pointer-events: none }
.leaving-help :global(.hold) { pointer-events: auto }

.party {
  display: grid;
  grid-template:
    "stage cards" minmax(16rem, 1fr)
    "gauges cards" auto
    "controls cards" auto / minmax(0, 1fr) clamp(23.5rem, 34vw, 27rem);
  gap: 0.7rem 1.25rem;
  min-height: min(100dvh - 5.25rem, 52rem);
}

.stage {
  grid-area: stage;
  position: relative;
  container-type: size;
  overflow: hidden;
  border-radius: 1.1rem;
}

.gauges { grid-area: gauges; display: grid; gap: 0.5rem }
.cards { grid-area: cards }

/* This grows if its words need the room. */
.controls {
  grid-area: controls;
  container-type: inline-size;
  display: grid;
  grid-template-rows: auto minmax(5.2rem, auto);
  gap: 0.5rem;
  padding-bottom: 6px;
}

/* In a short window, the picture and the book give way so that the button stays in view. */
@media (width >= 54rem) and (height < 38rem) {
  .party { grid-template-rows: minmax(0, 1fr) auto auto; height: calc(100dvh - 5.25rem) }
  .cards { min-height: 0 }
}

/* On a phone it's one column, with the topics and the button under the thumb. */
@media (width < 54rem), (height < 30rem) {
  .page { padding: 0 0.5rem 0.5rem }

  .party {
    --stage-height: min(58vw, 36dvh, max(9rem, 100dvh - 30rem));
    grid-template: "stage" var(--stage-height) "gauges" auto "cards" 1fr "controls" auto / minmax(0, 1fr);
    gap: 0.4rem;
    min-height: calc(100dvh - 3.25rem);
  }

  .gauges { gap: 0.2rem }
  
  .controls {
    position: sticky;
    bottom: 0;
    z-index: 10;
    grid-template-rows: auto minmax(clamp(3.6rem, 9dvh, 4.2rem), auto);
    gap: 0.3rem;
    margin: -0.3rem -0.5rem -0.5rem;
    padding: 0.3rem 0.5rem calc(0.4rem + 6px);
    background: var(--night);
  }
}

/* On its side, a phone has room for two columns again. The picture takes the height that's left. */
@media (height < 30rem) and (orientation: landscape) {
  .party {
    grid-template: "stage cards" minmax(0, 1fr) "gauges cards" auto "controls cards" auto / minmax(0, 1fr) 19rem;
    height: max(100dvh - 3.25rem, 16.75rem);
  }

  .controls { position: static; margin: 0; padding: 0 0 6px; background: none }
  .cards { min-height: 0 }
}

/* On a small one, the gauges need more than the picture's width. */
@media (width < 42rem) and (height < 30rem) and (orientation: landscape) {
  .party {
    grid-template: "gauges gauges" auto "stage cards" minmax(0, 1fr) "controls cards" auto / minmax(0, 1fr) 19rem;
  }

  .gauges { grid-template-columns: minmax(0, 1fr) 17.5rem; column-gap: 0.4rem; align-items: center }
}
