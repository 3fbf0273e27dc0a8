#plan { cursor: crosshair; outline: none; position: relative; touch-action: pinch-zoom }
#plan:focus::after {
  content: "";
  position: absolute;
  inset: 0;
  border: 2px solid #7fb0ff;
  pointer-events: none;
}

.ray { fill: none; stroke: var(--tint); stroke-width: 0.8; stroke-linejoin: round }
.ray.faint { stroke-width: 0.5; stroke-dasharray: 1.5 1.5 }

.reach { fill: #ffffff14; stroke: #fff; stroke-width: 0.7; stroke-dasharray: 2 1.5 }
.reach.refused { fill: #ff6b7255; stroke: #ff6b72 }

.cursor { fill: #fff; filter: drop-shadow(0 0 1px #000) }
.cursor path {
  fill: none;
  stroke: #fff;
  stroke-width: 1.1;
  stroke-linecap: round;
  stroke-linejoin: round;
}

/* The stop's number is drawn over the arrow, which has to show round it. */
.on-stop { scale: 1.6 }
