/* --pen is one pixel of the picture at its present zoom, which keeps the lines as thin as they began. */
svg { display: block; width: 100%; height: auto }

polyline { fill: none; stroke-linecap: round; stroke-linejoin: round }
text { fill: var(--chalk); font: 15px var(--font-readings) }

.grid line { stroke: #ffffff0b; stroke-width: var(--pen) }
.passage { stroke: #3a2d22; stroke-width: calc(22 * var(--pen)) }
.typed { stroke: var(--lamp); stroke-width: calc(2.5 * var(--pen)) }

.shifts { stroke: var(--closed); stroke-width: calc(2.5 * var(--pen)) }
.suspect { stroke: #fff; stroke-width: calc(4 * var(--pen)) }
.trial { stroke: var(--trial); stroke-width: calc(2.5 * var(--pen)) }

.gap {
  stroke: var(--open);
  stroke-width: calc(4 * var(--pen));
  stroke-dasharray: calc(0.5 * var(--pen)) calc(6.5 * var(--pen));
}

.remaining-gap { stroke-width: calc(2 * var(--pen)) }
.gap.is-ordinary { stroke: var(--closed); stroke-dasharray: none }

.station { fill: var(--rock); stroke: var(--lamp); stroke-width: calc(1.75 * var(--pen)) }
.station.is-first { fill: #fff; stroke: var(--rock) }

.name {
  font-size: calc(15 * var(--pen));
  text-anchor: middle;
  dominant-baseline: central;
  stroke: var(--rock);
  stroke-width: calc(3 * var(--pen));
  stroke-linejoin: round;
  paint-order: stroke;
}

.scale-bar polyline { stroke: var(--chalk); stroke-width: 1.25 }
.north { fill: var(--chalk); text-anchor: middle }
