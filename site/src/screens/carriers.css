.gauge { display: inline-flex; gap: .5rem; align-items: center; white-space: nowrap }
.bar { width: 6rem; height: .5rem; overflow: hidden; border-radius: 1rem; background: var(--border) }
.bar span { display: block; height: 100%; background: var(--green-paint); transition: width .3s }

.number { min-width: 3.8rem }
.excess { order: -1 }

.over { color: var(--red-paint); font-weight: 600 }
.over .bar span { background: var(--red-paint) }
