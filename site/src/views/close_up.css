svg { flex: none; width: 3.75rem; height: 3.75rem }

.lens { fill: #0c0a08; stroke: #4a3d31; stroke-width: 1.5 }
.zone { fill: #5fd9ae24; stroke: #5fd9ae88; stroke-width: 1.5 }
.start { fill: #fff }

.loop-end { fill: currentColor }
.loop-end line { stroke: currentColor; stroke-width: 2.5 }

.loop-end, strong { color: var(--open) }
.is-within { color: var(--closed) }

div { display: grid; font-size: 0.875rem }
strong { font-size: 1rem; font-variant-numeric: tabular-nums }
