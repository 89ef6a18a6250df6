.standing { display: grid; flex: none; gap: 0.6rem; padding: 0.9rem; border-radius: var(--radius); background: var(--panel) }
.standing > :global(*) { min-width: 0 }
header { display: flex; align-items: center; justify-content: space-between; gap: 1rem; font-size: 1.3rem }
h2 { margin: 0; color: var(--gold); font-size: 1.1rem; font-weight: bold }
.figures { flex-wrap: wrap; row-gap: 0.5rem }
small { display: block; color: var(--lilac); font-size: 0.75rem; line-height: 1.1 }

.legs { border: 0; border-radius: 0; background: none }
.legs :global(:is(table, tr, th, td)) { background: var(--panel) }
.legs :global(:is(th, td)) { padding: 0.25rem 0.4rem 0.25rem 0; white-space: normal }
.legs :global(td div) { white-space: nowrap }
