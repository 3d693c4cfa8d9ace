polyline {
  fill: none;
  stroke: currentColor;
  stroke-width: 7;
  stroke-linecap: round;
  stroke-linejoin: round;
  opacity: 0.6;
}

rect { fill: currentColor }
text { fill: white; font: 700 20px var(--font-sans); text-anchor: middle }
