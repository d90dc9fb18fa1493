.picture {
  position: absolute;
  inset: 0;
  width: 100%;
  height: 100%;
  cursor: crosshair;
  touch-action: none;
  user-select: none;
}

.sketch, .trail {
  fill: none;
  stroke-linecap: round;
  stroke-linejoin: round;
}

.sketch { stroke: #c5c0b6; stroke-width: 2.4 }
.sketch.fresh { stroke: #57534a; stroke-width: 1.6 }

.cut { fill: #a49e91 }

.trail path {
  stroke-width: 3.5px;
  vector-effect: non-scaling-stroke;
}

.invitation path {
  fill: none;
  stroke: #c5c0b6;
  stroke-width: 3.5;
  stroke-linecap: round;
  stroke-linejoin: round;
}

.invitation text { fill: #857e6f; font-size: 15px; font-weight: 800; text-anchor: middle }

@media (prefers-reduced-motion: no-preference) {
  .invitation path { stroke-dasharray: 1 2; animation: doodle 1.4s ease-in-out both }
  .invitation path:nth-child(2) { animation-delay: 0.5s }
  .invitation path:nth-child(3) { animation-delay: 1s }
}

@keyframes doodle { from { stroke-dashoffset: 1.01 } }
