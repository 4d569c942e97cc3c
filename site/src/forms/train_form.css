.call, .row > :global(select) { flex: 1 }
