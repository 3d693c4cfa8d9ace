.wall { fill: var(--wall, #5b3d2a) }
.skirting { fill: var(--skirting, #3d281b) }
.tile { fill: #fbf3df; shape-rendering: crispEdges }
.tile.shaded { fill: #efe2c4 }
.coordinate { fill: #e0c9a6; font: italic 25px var(--font-heading); text-anchor: middle }

.rug rect { fill: #a9c4a0 }
.rug .stitching { fill: none; stroke: #f4f6e6; stroke-width: 3; stroke-dasharray: 9 7 }
.motif { fill: #8bad84; fill-rule: evenodd }

.creaky rect { fill: #e6bd7e; stroke: #bf8f4c; stroke-width: 2 }
.crack { fill: none; stroke: #85561f; stroke-width: 3.5; stroke-linejoin: round }
.nails { stroke: #85561f; stroke-width: 6; stroke-linecap: round }

.cushion circle { fill: #d9b3c4 }
.cushion .seam { fill: none; stroke: #fdf0f5; stroke-width: 2.5; stroke-dasharray: 6 6 }

.hole path { fill: #1c110a }

.hole .arrow {
  fill: none;
  stroke: #f3d58b;
  stroke-width: 5;
  stroke-linecap: round;
  stroke-linejoin: round;
}

.furniture {
  filter: drop-shadow(2px 5px 2px rgb(50 28 10 / 0.4));
  stroke-linecap: round;
  stroke-linejoin: round;
}

.wood { fill: #99663b; stroke: #5b3d2a; stroke-width: 3 }
.grain { stroke: #80522d; stroke-width: 2.5 }
.hoop { fill: none; stroke: #48413c; stroke-width: 6 }
.china { fill: #fffdf7; stroke: #7fa0c4; stroke-width: 3 }
.cheese { fill: #f6c945; stroke: #cf9a1b; stroke-width: 2 }
.cheese-holes { stroke: #cf9a1b; stroke-width: 6 }
.loaf { fill: #dfa65c; stroke: #6f4520; stroke-width: 2 }
.slashes { stroke: #fae6bd; stroke-width: 4 }
.iron { fill: #3f4147; stroke: #25262a; stroke-width: 3 }
.burner { fill: #25262a; stroke: #6b6e76; stroke-width: 4 }
.ember { fill: none; stroke: #e8683a; stroke-width: 5 }
.handle { stroke: #b9703f; stroke-width: 9 }
.copper { fill: #cd8149 }
.soup { fill: #e9b75b }
.counter { fill: #77858c; stroke: #475258; stroke-width: 3 }
.basin { fill: #b6dbe6; stroke: #f2f4f3; stroke-width: 6 }
.tap { stroke: #d9a93f; stroke-width: 8 }
.draining { stroke: #5d6a71; stroke-width: 5 }
.burlap { fill: #a88d62; stroke: #6c5635; stroke-width: 3 }
.flour { fill: #fffdf7 }
.scoop { stroke: #6c5635; stroke-width: 7 }
