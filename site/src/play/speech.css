/* --unit is one unit of the scene's viewBox, so these stay with their speakers at any size. */
.speech {
  --unit: min(100cqw / 800, 100cqh / 520);
  position: absolute;
  inset: 0;
  font: max(0.82rem, 22 * var(--unit)) / 1.2 var(--serif);
}

.bubble {
  --fill: var(--paper);
  position: absolute;
  left: calc(50% + (var(--x) - 400) * var(--unit));
  bottom: calc(312 * var(--unit));
  width: calc(var(--width) * var(--unit));
  margin: 0;
  padding: 0.6em 0.7em;
  border-radius: 0.9em;
  background: var(--fill);
  color: var(--ink);
  text-align: center;
  text-wrap: balance;
  filter: drop-shadow(0 4px 8px #0005);
  transform-origin: var(--tail, 50%) 110%;
  animation: pop 200ms ease-out backwards;
}

.bubble::after {
  content: "";
  position: absolute;
  top: calc(100% - 1px);
  left: calc(var(--tail, 50%) - 0.5em);
  width: 1em;
  height: 0.75em;
  background: var(--fill);
  clip-path: polygon(0 0, 100% 0, 50% 100%);
}

.from-listener { --x: 16; --width: 250 }
.from-stranger { --x: 520; --width: 264 }

.compliment {
  --x: 90;
  --width: 325;
  --tail: 85%;
  --fill: #ffe3a3;
  font-size: 1.15em;
  font-style: italic;
}

.remark { --x: 428; --width: 360; --tail: 60% }

.blurt {
  --x: 278;
  --width: 230;
  --fill: var(--gold);
  padding-inline: 0.2em;
  font-size: 1.45em;
  font-weight: 700;
  rotate: -2deg;
}

.thought {
  --x: 296;
  --width: 184;
  --fill: var(--night);
  border-radius: 2em;
  color: var(--paper);
  font-style: italic;
}

.thought::after {
  top: calc(100% + 0.2em);
  width: 0.7em;
  height: 0.6em;
  border-radius: 50%;
  clip-path: none;
}

.remark p { margin: 0.15em 0 0.35em }

.remark small {
  display: block;
  color: var(--green);
  font: 700 max(0.62rem, 0.55em) var(--font-sans);
  text-transform: uppercase;
}

.meaning {
  display: flex;
  flex-wrap: wrap;
  justify-content: center;
  gap: 0.1em 0.35em;
  font: max(0.68rem, 0.66em) / 1.55 var(--font-sans);
}

.half-heard { --fill: #e2d9ee }
.half-heard p { font-style: italic }
.half-heard small { color: #664496 }

.answer { --fill: var(--gold) }
.answer small { color: var(--ink) }

.tag {
  position: absolute;
  left: calc(50% + (var(--x) - 400) * var(--unit));
  bottom: 0;
  margin: 0;
  padding: 0.25em 0.8em 0.2em;
  border-radius: 0.6em 0.6em 0 0;
  background: var(--night);
  font: 600 max(0.68rem, 0.62em) var(--font-sans);
  white-space: nowrap;
  translate: -50% 0;
}

.of-listener { --x: 150 }
.of-player { --x: 385 }
.of-stranger { --x: 650 }

/* The words can't shrink as far as a small scene does, so they hang from its top and spread out. */
@container (width < 34rem) or (height < 20rem) {
  .speech { --ceiling: calc(100cqh - 520 * var(--unit)) }
  .bubble { top: calc(var(--ceiling) + 0.35rem); bottom: auto; padding: 0.4em }
  .from-listener { left: 1.5%; width: 31% }
  .thought, .blurt { top: calc(var(--ceiling) + 1.2rem); left: 34%; width: 29% }
  .from-stranger { left: 64.5%; width: 34% }
  .compliment { left: 1.5%; width: 39%; font-size: 1.05em }
  .remark { left: 42%; width: 56.5% }
  .blurt { padding-inline: 0; font-size: 1.25em }
  .compliment::after { clip-path: polygon(0 0, 70% 0, 100% 100%) }
}

/* On the smallest phones, the topics have taken some of the picture's height. */
@container (height < 10rem) {
  .speech { font-size: 0.74rem }
  .tag { padding-inline: 0.4em }
}

@container (height < 10rem) and (width < 22rem) {
  .of-listener { left: 0; padding-left: 0.7em; translate: none }
  .of-stranger { right: 0; left: auto; padding-right: 0.7em; translate: none }
}
