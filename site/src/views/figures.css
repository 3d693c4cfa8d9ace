.cat, .decoy, .real-mouse, .bell { stroke-linecap: round; stroke-linejoin: round }

.fur .body { fill: #ec9440; stroke: #8f4a16; stroke-width: 2.5 }
.fur .paw { fill: #fff6e6; stroke: #8f4a16; stroke-width: 2.5 }
.tail, .stripes, .collar, .whiskers { fill: none }
.fur .tail { stroke: #c96c22; stroke-width: 9 }
.fur .stripes { stroke: #b95d1a; stroke-width: 3.5 }
.fur .collar { stroke: #b3202c; stroke-width: 8 }
.fur .whiskers { stroke: #5b3d2a; stroke-width: 1.5 }
.fur .eye { fill: #e3f29a; stroke: #8f4a16; stroke-width: 1.5 }
.fur .pupil { fill: #21160e }
.fur .nose { fill: #d2566b }

.blueprint * { stroke: #2458b3; stroke-width: 2.5 }
.blueprint .body, .blueprint .paw { fill: #d5e5ff }
.blueprint .tail, .blueprint .collar { stroke-width: 6 }
.blueprint .stripes { stroke-dasharray: 2 6 }
.blueprint .whiskers { stroke-width: 1.5 }
.blueprint .eye { fill: white; stroke-width: 1.5 }
.blueprint .pupil, .blueprint .nose { fill: #2458b3; stroke: none }

.tin { fill: currentColor; stroke: #2c2622; stroke-width: 2.5 }
.tin-ear { fill: #dfe3e6; stroke: #2c2622; stroke-width: 2.5 }
.wheels { stroke: #2c2622; stroke-width: 7 }
.wire { fill: none; stroke: #2c2622; stroke-width: 2.5 }
.key { fill: none; stroke: #ffe08a; stroke-width: 4 }
.dots { stroke: #17120e; stroke-width: 5 }

.pelt { fill: #9c8a7d; stroke: #4a3b31; stroke-width: 2.5 }
.ear { fill: #f2b9bd; stroke: #4a3b31; stroke-width: 2.5 }
.snout { fill: #e07f8c }
.mouse-tail { fill: none; stroke: #d98b93; stroke-width: 4 }
.bell { fill: #ffcf3f; stroke: #7a5200; stroke-width: 2 }
