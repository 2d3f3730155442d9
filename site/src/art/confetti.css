.confetti { opacity: 0; transform-box: fill-box; transform-origin: center; animation: fall ease-in }

@keyframes fall {
  10%, 90% { opacity: 1 }
  to { translate: 30px 680px; rotate: 700deg }
}
