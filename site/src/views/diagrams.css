svg { width: 100%; height: 46px; stroke-linecap: round; stroke-linejoin: round }

.cat { fill: #ffab52; stroke: var(--ground); stroke-width: 1.5; paint-order: stroke }
rect { fill: currentColor; opacity: 0.16 }
rect.covered { opacity: 1; stroke: currentColor }
rect.covered.hollow { fill: none }
.line { fill: none; stroke: currentColor; stroke-width: 2.4 }
.lost { fill: none; stroke: currentColor; stroke-width: 1.5; stroke-dasharray: 2 3.5 }
.mark { fill: currentColor; stroke: currentColor; stroke-width: 1.5 }
.mark.passed-over { fill: none }
text { fill: var(--ground); font: 700 12px var(--font-sans); text-anchor: middle }
text.passed-over { fill: currentColor }
