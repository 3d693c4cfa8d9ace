@media (prefers-reduced-motion: no-preference) {
  .token { transition: translate 240ms ease-in-out }
  .turntable { transition: rotate 160ms ease-in-out }

  /* The cat's move follows the mice's, as it does in the rules. */
  .cat-token, .cat-token .turntable { transition-delay: 240ms; transition-duration: 260ms }
}

.alarm circle { fill: #ffd23f; stroke: #7a3d00; stroke-width: 3 }
.alarm text { fill: #4a2400; font: 900 27px var(--font-sans); text-anchor: middle }
.burst { fill: #ffe9a8; stroke: #cf3b34; stroke-width: 3; stroke-linejoin: round }

/* These wait for the move that causes them. */
@media (prefers-reduced-motion: no-preference) {
  .alarm { animation: appear 100ms 220ms backwards }
  .burst { animation: appear 100ms 440ms backwards }
}

@keyframes appear { from { opacity: 0 } }

.halo { fill: rgb(226 237 255 / 0.75); stroke: #2458b3; stroke-width: 3.5; stroke-linejoin: round }
.halo.wrong { fill: rgb(255 220 214 / 0.85); stroke: #c81e2b; stroke-width: 6 }
