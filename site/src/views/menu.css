.menu { display: grid; grid-template: 100dvh / 27rem minmax(0, 1fr) }
.stage { cursor: pointer }

section { display: grid; align-content: safe center; gap: 1.2rem; padding: 1.5rem 2rem; overflow-y: auto }
p { margin: 0; font-size: 1rem }
p strong { color: var(--gold) }
.keys { color: var(--lilac); font-size: 0.9rem }

h1 {
  margin: 0;
  color: var(--orange);
  font-size: 3.5rem;
  font-weight: bold;
  line-height: 1.15;
  text-shadow: 0 0.05em #b5305f;
}
h1 span {
  display: block;
  color: var(--paper);
  font-size: 0.38em;
  letter-spacing: 0.35em;
  text-shadow: none;
  text-transform: uppercase;
}
h1 span:last-child { margin-top: 0.4em }

/* The staircases are strung along a line, like stations. */
ol {
  margin: 0;
  padding: 0;
  background: linear-gradient(var(--orange) 0 0) 7px 50% / 8px 80% no-repeat;
}
li { display: flex; align-items: center; gap: 0.75rem; margin: 0; padding-block: 0.25rem }
li::before {
  content: "";
  flex: none;
  box-sizing: border-box;
  width: 22px;
  height: 22px;
  border: 4px solid var(--orange);
  border-radius: 50%;
  background: white;
}

.ticket {
  display: flex;
  flex: 1;
  align-items: center;
  justify-content: space-between;
  gap: 0.5rem;
  padding: 0.45rem 0.9rem;
  scroll-margin: 0.5rem;
  border-radius: var(--radius);
  background: var(--panel);
  font-size: 1.05rem;
  line-height: 1.3;
  text-align: start;
}
.ticket:hover { filter: brightness(1.2) }
.ticket.suggested { background: var(--orange); color: var(--ink) }
.ticket strong { font-weight: bold }
.ticket :global(small) { display: block; color: inherit; font-size: 0.8rem; font-weight: normal }
.best { line-height: 1.05; text-align: end; white-space: nowrap }
.suggested :global(.rating) { color: inherit }

.nights { display: grid; gap: 0.5rem }
.nights form { display: flex; flex-flow: row nowrap; align-items: center; gap: 0.5rem }
.nights h2 { flex: 1; margin: 0; color: var(--gold); font-size: 1.1rem; font-weight: bold }
.nights input { width: 4.5rem; font-size: 1rem; font-weight: bold; text-align: center }
.nights form button { align-self: center }
.nights p { color: var(--astray) }

@media (max-width: 900px) and (orientation: portrait) {
  .menu { grid-template: 62vw auto / minmax(0, 1fr) }
  .stage { order: -1 }
}

@media (max-width: 900px), (max-height: 920px) {
  section { gap: 0.7rem; padding: 1rem }
  h1 { font-size: 2.4rem }
}
