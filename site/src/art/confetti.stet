// The multipliers are arbitrary. They scatter the pieces without needing random numbers.
pub view Confetti() {
  for piece in 0..48 {
    <rect
      class="confetti"
      x={piece * 137 % 800}
      y={-(piece * 53 % 160)}
      width="9"
      height="15"
      fill="hsl({piece * 67 % 360} 90% 72%)"
      style.animation-duration="{1500 + piece * 211 % 1100}ms"
    />
  }
}
