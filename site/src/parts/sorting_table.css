.card { display: grid; gap: .6rem; break-inside: avoid }
header { display: flex; flex-wrap: wrap; gap: 0 1rem; align-items: baseline; justify-content: space-between }
h2 { margin: 0; font-size: 1.3rem }

.pile { display: grid; gap: .5rem; padding-top: .6rem; border-top: 1px solid var(--border) }
.pile p { display: flex; flex-wrap: wrap; gap: .25rem; align-items: baseline; max-width: none; margin: 0 }
.way { flex: 1 1 8rem; margin-inline-start: .25rem; font-weight: 600 }

.tins { --lid-size: 3.6rem; display: flex; flex-wrap: wrap; gap: .45rem; padding-bottom: .25rem }
.tins a { border-radius: 50%; transition: scale .15s }
.tins a:hover { scale: 1.5 }
