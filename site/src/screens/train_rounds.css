.swatch { flex: none; align-self: stretch; width: .4rem; border-radius: 1rem; background: var(--line) }
.train { display: grid; flex: 1 }
