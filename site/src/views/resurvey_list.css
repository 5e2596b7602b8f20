.resurvey .heading { align-items: center }
.heading p { order: 1; flex-basis: 100% }
.heading button { margin-inline-start: auto }

.change small { font-family: var(--font-sans) }

.marked { margin-inline-start: 0.25rem; color: var(--foreground) }
.marked :global(svg) { display: inline; margin-inline-end: 0.25rem; vertical-align: -0.15em }
