h2 { display: flex; gap: .25rem; align-items: baseline }
.name { flex: 1; min-width: 0; overflow-wrap: anywhere }

.stranded { border: 1px dashed var(--red-paint) }

.doors { flex: 1; margin: 0 -.5rem; padding: 0; list-style: none }
.doors li { margin: 0 }
.doors button { display: flex; gap: .6rem; align-items: center; width: 100%; padding: .25rem .5rem; border-radius: var(--radius); text-align: start }
.doors button:hover { background: var(--muted) }
