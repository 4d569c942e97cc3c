.matters { display: grid; grid-template-columns: repeat(auto-fit, minmax(min(19rem, 100%), 1fr)); gap: .75rem; margin-bottom: 1.75rem; padding: 0; outline: none; list-style: none }

li {
  --tone: #e08a00;
  display: flex;
  gap: .75rem;
  align-items: center;
  margin: 0;
  padding: .6rem .75rem;
  border-radius: var(--radius);
  background: color-mix(in srgb, var(--tone) 11%, transparent);
  line-height: 1.3;
}

li > :global(svg) { flex: none; color: var(--tone) }
p { flex: 1; margin: 0 }
.ways { display: grid; gap: .25rem }
.small:not(:hover) { background: var(--card) }

.urgent { --tone: var(--red-paint) }
.calm { --tone: var(--green-paint) }
