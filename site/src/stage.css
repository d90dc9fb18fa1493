.picture {
  position: absolute;
  inset: 0;
  width: 100%;
  height: 100%;
  cursor: crosshair;
  touch-action: none;
  user-select: none;
}

.sketch, .trail {
  fill: none;
  stroke-linecap: round;
  stroke-linejoin: round;
}

.sketch { stroke: #c5c0b6; stroke-width: 2.4 }
.sketch.fresh { stroke: #57534a; stroke-width: 1.6 }

.cut { fill: #a49e91 }

.trail path {
  stroke-width: 3.5px;
  vector-effect: non-scaling-stroke;
}
