.paw-prints { fill: none; stroke: #c96c22; stroke-width: 11; stroke-linecap: round; stroke-dasharray: 0 25; opacity: 0.75 }
