.paw-prints {
  fill: none;
  stroke: #c96c22;
  stroke-width: 11;
  stroke-linecap: round;
  stroke-dasharray: 0 25;
  opacity: 0.75;
}

.peal { fill: none; stroke: #f0b400; stroke-width: 6 }

@media (prefers-reduced-motion: no-preference) {
  .peal { animation: spread 1.5s 300ms ease-out 3 backwards }
  .peal:nth-child(2) { animation-delay: 600ms }
  .peal:nth-child(3) { animation-delay: 900ms }
  .swing { animation: swing 280ms ease-in-out 16 alternate }
}

@keyframes spread { from { scale: 0.4 } to { scale: 4; opacity: 0 } }
@keyframes swing { from { rotate: -25deg } to { rotate: 25deg } }
