.change { width: min(34rem, 100% - 1.5rem); max-width: none }

.outlook { display: grid; gap: .25rem; padding: .75rem 1rem; border-radius: var(--radius); background: var(--muted) }

.outlook :global(p) { margin: 0 }

footer { align-items: center }
.removal { margin-inline-end: auto }
