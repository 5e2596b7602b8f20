.change small { font-family: var(--font-sans) }

.marked { margin-inline-start: 0.25rem; color: var(--foreground) }
.marked :global(svg) { display: inline; margin-inline-end: 0.25rem; vertical-align: -0.15em }
