.suspects { outline: none }

del { background: none; color: var(--muted-foreground); text-decoration: none }
ins { background: none; color: inherit; font-weight: 700; text-decoration: none }
