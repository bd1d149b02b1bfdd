.moon { flex: none; width: clamp(4rem, 14vw, 6.5rem); height: auto; fill: #520d0a }
.lit { fill: var(--gilt) }
.waning { scale: -1 1 }
