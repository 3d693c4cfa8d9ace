.seen { fill: rgb(56 128 255 / 0.27); stroke: rgb(36 88 179 / 0.45); stroke-width: 2 }
.heard { fill: none; stroke: #2458b3; stroke-width: 3; stroke-linecap: round; opacity: 0.6 }
