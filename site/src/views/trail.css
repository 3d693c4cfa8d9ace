polyline {
  fill: none;
  stroke: currentColor;
  stroke-width: 7;
  stroke-linecap: round;
  stroke-linejoin: round;
  opacity: 0.6;
}

rect { fill: currentColor; stroke: #fbf3df; stroke-width: 2 }
text { fill: white; font: 700 20px var(--font-sans); text-anchor: middle }
