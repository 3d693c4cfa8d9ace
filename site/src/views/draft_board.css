.drawable { cursor: pointer; touch-action: none }

.preview {
  fill: none;
  stroke: currentColor;
  stroke-width: 5;
  stroke-linecap: round;
  stroke-linejoin: round;
  opacity: 0.55;
}

.preview polyline { stroke-dasharray: 1 13 }
.way-in circle { fill: #fff6d0; stroke: #c48f00; stroke-width: 4; stroke-dasharray: 8 6 }
