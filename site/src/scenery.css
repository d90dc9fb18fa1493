.meadow path { fill: none; stroke-linecap: round }
.tuft { stroke: #a3cc7e; stroke-width: 1 }
.petals { stroke: #fffef6; stroke-width: 2.4 }
.pollen { fill: #f6cb52 }
.clover { stroke: #b0d68c; stroke-width: 4 }
.pebble { fill: #c9d3b8 }
.bush { stroke: #b7da96; stroke-width: 11 }
.berries { stroke: #eeb3a6; stroke-width: 2 }

.paper-shadow { fill: #3d5a2530 }
.paper { fill: #fffdf5 }
.squares { fill: none; stroke: #dde8f0; stroke-width: 0.3 }
.tape { stroke: #f7dd90d0; stroke-width: 7 }
