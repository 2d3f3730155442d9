.wall { fill: var(--wall); transition: fill 700ms }
.sky { fill: var(--sky); transition: fill 700ms }
.frame { fill: none; stroke: color-mix(in srgb, var(--wall), white 14%); stroke-width: 5 }

.reveler {
  fill: color-mix(in srgb, var(--wall), #120a1a 55%);
  animation: sway 1.1s ease-in-out infinite alternate;
}

.glow { opacity: 0.12; animation: twinkle 2s ease-in-out infinite alternate }

@keyframes sway { to { translate: 3px 6px } }
@keyframes twinkle { to { opacity: 0.3 } }
