.closing { display: grid; grid-template: 100dvh / minmax(0, 1fr) 30rem }
.map { background: var(--paper) }

/* Word of a failed save is outside the section, which scrolls to its buttons by itself. */
.side-panel { display: flex; flex-direction: column }
.unsaved { margin: 0; padding: 0.6rem 1.5rem; background: var(--astray); color: var(--ink); font-weight: bold }

section { display: flex; flex: 1; flex-direction: column; gap: 1.1rem; padding: 1.5rem; overflow-y: auto }
header { display: flex; align-items: end; justify-content: space-between; gap: 1rem; font-size: 1.7rem }
h1 { margin: 0; font-size: 1.6rem; font-weight: bold }
.journeys { min-height: 12rem; overflow-y: auto; background: none }
.journeys :global(:is(table, tr, th, td)) { background: var(--night) }
.home, .astray { font-weight: bold }
.news { margin: 0; font-weight: bold }
.news:not(.astray) { color: var(--gold) }
small { display: block; color: var(--lilac); font-size: 0.75rem; line-height: 1.1 }

/* Only the section scrolls, so that reaching a button never takes the map out of view. */
@media (max-width: 900px) {
  .closing { grid-template-columns: repeat(2, minmax(0, 1fr)) }
  section { padding: 1rem }
  .unsaved { padding: 0.4rem 1rem; font-size: 0.85rem; line-height: 1.2 }
  h1 { font-size: 1.3rem }
  .journeys { flex: none }
}

@media (max-width: 900px) and (orientation: portrait) {
  .closing { grid-template: min(95vw, 60dvh) minmax(0, 1fr) / minmax(0, 1fr); height: 100dvh }
}
