.old-paint { display: block; color: var(--muted-foreground) }

/* The table scrolls, so a code only breaks on a phone, where its rows are stacked. */
@media (min-width: 40rem) {
  .codes { min-width: max-content }
}
