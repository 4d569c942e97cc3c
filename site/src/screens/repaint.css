.lids { display: flex; gap: .75rem; align-items: center; justify-content: center }

.strokes { flex: 1; margin: 0; padding: 0; list-style: none }
.strokes li { display: flex; gap: 1rem; justify-content: space-between; margin: 0; padding-block: .2rem; border-top: 1px solid var(--border) }
.strokes del, .strokes b { unicode-bidi: isolate }
.strokes del { color: var(--muted-foreground) }

