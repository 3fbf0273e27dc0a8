.drawing { display: block; width: 100%; background: var(--night); user-select: none }

text { font-size: 4.9px; font-weight: 600; text-anchor: middle; dominant-baseline: central }
.hint { fill: #c9d3ea; font-size: 7px; font-weight: 400 }
.ruler { fill: #9aa7c4; font-size: 4px; font-weight: 400 }
.room-name {
  fill: #fff;
  opacity: 0.85;
  text-anchor: start;
  font-size: 4.4px;
  letter-spacing: 0.2px;
  text-transform: uppercase;
}

.wall, .floor, .patch { shape-rendering: crispEdges }
.wall { fill: #252e45 }
.patch { fill: color-mix(in oklab, var(--tint) calc(21% + var(--strength) * 3.6%), #05070d) }

.door {
  fill: none;
  stroke: #e6d3ae;
  stroke-width: 1;
  stroke-linecap: round;
  stroke-linejoin: round;
}
.door-number { fill: #e6d3ae; font-size: 4.2px }
.door .swing { stroke-width: 0.4 }
.door rect { fill: #e6d3ae; stroke: none }
.door.locked rect { opacity: 0.3 }
.padlock path { fill: none; stroke: #fff; stroke-width: 0.9 }
.padlock rect { fill: #fff; stroke: var(--night); stroke-width: 0.4 }
.padlock circle { fill: var(--night) }

.sound { color: var(--tint) }
.sound circle, .sound rect { fill: var(--night); stroke: var(--tint); stroke-width: 0.7 }
.sound.background circle { stroke-dasharray: 1.2 1.2 }
.sound.off circle, .sound.off rect { stroke: #8792ab }
.sound.off .glyph { opacity: 0.6 }
.slash { stroke: #fff; stroke-width: 1.1; stroke-linecap: round }
.sound text {
  fill: #fff;
  stroke: #0c111ecc;
  stroke-width: 1.2;
  stroke-linejoin: round;
  paint-order: stroke;
}
.sound .at-west { text-anchor: start; translate: -5px }
.sound .at-east { text-anchor: end; translate: 5px }
.glyph :global(svg) { display: block; width: 24px; height: 24px }

polyline { fill: none; stroke-linecap: round; stroke-linejoin: round }
.route { stroke: #fff; stroke-width: 1.3; stroke-dasharray: 0 3.333 }
.leader { stroke: #fff; stroke-width: 0.6 }
.stop .long { font-size: 3.9px; letter-spacing: -0.2px }
.stop circle { fill: #fff; stroke: var(--night); stroke-width: 0.6 }
.stop text, .flag text { fill: var(--night); font-weight: 800 }

.stretch { stroke: var(--tint); stroke-width: 6; opacity: 0.62 }
.flag rect { fill: var(--tint); stroke: var(--night); stroke-width: 0.6 }
