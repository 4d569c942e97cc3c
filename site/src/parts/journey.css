.tin { --lid-size: 9.5rem; display: flex; gap: 1.5rem; align-items: center }
.tin > .stack { --gap: .5rem; flex: 1; min-width: 0 }
.issued { container: code / inline-size; font-size: 1.35rem }

.hands { color: var(--muted-foreground) }
.hands strong { color: var(--foreground) }

.steps { display: grid; gap: 0; margin: 0; padding: 0; list-style: none }
.steps li { margin: 0 }

.steps button {
  display: grid;
  grid-template-columns: 3rem 1fr;
  gap: .5rem;
  align-items: center;
  width: 100%;
  padding: .3rem .5rem;
  border-radius: var(--radius);
  line-height: 1.3;
  text-align: start;
}

.steps button:hover { background: var(--muted) }
.steps button[aria-current] { background: color-mix(in srgb, var(--highlight) 45%, transparent) }
.read { display: grid; place-items: center }
.action { display: block; color: var(--muted-foreground) }

@media (max-width: 60rem) {
  .tin { --lid-size: 7rem; gap: 1rem }
  .issued { font-size: 1.1rem }
}
