.chart { display: block; width: 100% }

text { fill: var(--faded-ink); font-size: 13px; text-anchor: middle }
.title { fill: var(--ink); font: italic 700 15px var(--serif); text-anchor: start }
.rule { stroke: #2b1d3322 }

.yours rect { fill: var(--yours) }
.next rect { fill: var(--next) }
.yours text, .next text { fill: var(--ink); font-weight: 700 }

.answer path { stroke: var(--gold); stroke-width: 4 }
.answer circle { fill: var(--gold) }
.answer text { fill: var(--ink); font-weight: 700 }

polyline { fill: none; stroke-width: 3; stroke-linecap: round; stroke-linejoin: round }
.other { stroke: #a99c9a; stroke-width: 1.2 }
.mistaken { stroke: var(--red); stroke-dasharray: 5 6 }
.actual { stroke: var(--green) }

.payoff { fill: var(--green) }
.payoff.wrong { fill: var(--red) }
.payoff text { fill: inherit; font-weight: 700 }
