.totals { display: flex; gap: 2rem; margin: 0 }
.totals div { display: grid }
.totals dt { order: 1; color: var(--muted-foreground); font-size: .85rem; font-weight: 400 }
.totals dd { margin: 0; font: 700 1.9rem/1.1 var(--font-heading) }

.list a { flex: 1 }

.first-steps { --lid-size: 14rem; display: flex; flex-wrap: wrap; gap: 2rem 3rem; align-items: center }
.first-steps > div { flex: 0 1 28rem }
