.page {
  min-height: 100dvh;
  padding: 0 max(1.25rem, 50vw - 42rem) 1.25rem;
  background: radial-gradient(120% 70% at 30% 0%, var(--dusk), var(--night));
  color: var(--paper);
}

.party {
  display: grid;
  grid-template: "stage side" minmax(16rem, 1fr) "controls side" auto / minmax(0, 1fr) 27rem;
  gap: 0.8rem 1.25rem;
  height: clamp(32rem, 100dvh - 5.5rem, 52rem);
}

.stage { grid-area: stage; position: relative; container-type: size; overflow: hidden; border-radius: 1.1rem }
.controls { grid-area: controls; display: grid; gap: 0.7rem }
.side { grid-area: side }
