textarea { min-height: 11rem; max-height: 45vh; font-family: var(--font-readings); white-space: pre }
