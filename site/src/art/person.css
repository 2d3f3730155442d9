.line, .sleeve, .fingers { fill: none; stroke-linecap: round; stroke-linejoin: round }
.line { stroke: var(--ink); stroke-width: 3.2 }
.sleeve { stroke-width: 29 }
.shade { stroke: #0003; stroke-width: 32 }
.fingers { stroke-width: 11 }
.flush { transition: opacity 1s }

.head { transform-origin: 0 50px; transition: rotate 500ms }
.mood-chatting { animation: nod 900ms ease-in-out infinite alternate }
.mood-frantic { animation: nod 320ms ease-in-out infinite alternate }
.mood-delighted { animation: nod 300ms ease-in-out 6 alternate }
.mood-doubtful { rotate: -7deg }
.mood-hurt { rotate: 8deg }

.eye, .mouth { transform-box: fill-box; transform-origin: 50% 30% }
.eye { animation: blink 4.3s var(--blink-delay, 0s) infinite }
.mood-chatting .mouth, .mood-frantic .mouth { animation: talk 190ms infinite alternate }
.mood-frantic .pupil { animation: dart 1.1s steps(1) infinite }

.forearm { transform-origin: 88px 168px }
.waving { animation: wave 600ms ease-in-out infinite alternate }
.drop { fill: #bfe8ff; stroke: #6ab4e0; animation: drip 1.3s ease-in infinite }

@keyframes nod { from { rotate: -2.5deg } to { rotate: 2.5deg } }
@keyframes blink { 0%, 95%, 100% { scale: 1 1 } 97.5% { scale: 1 0.1 } }
@keyframes talk { to { scale: 0.9 0.5 } }
@keyframes dart { 50% { translate: 7px 0 } }
@keyframes wave { to { rotate: -20deg } }
@keyframes drip { 70% { opacity: 1 } to { translate: 0 28px; opacity: 0 } }
