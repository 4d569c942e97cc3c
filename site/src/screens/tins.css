.old-paint { display: block; color: var(--muted-foreground) }
