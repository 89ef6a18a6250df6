.riding { display: grid; grid-template: auto minmax(0, 1fr) / minmax(0, 1fr); height: 100dvh }

.board { display: flex; align-items: center; gap: 0.4rem 1.75rem; padding: 0.6rem 1.25rem }
.board:has(.night) { position: relative; padding-top: 1.6rem }
.night {
  position: absolute;
  top: 0.35rem;
  left: 0;
  margin: 0;
  padding-inline: inherit;
  color: var(--gold);
  font-size: 0.85rem;
  font-weight: bold;
  line-height: 1.2;
}
.stop { display: flex; flex: 1; align-items: center; gap: 1rem }
.stop hgroup { display: block }
h1 { margin: 0; font-size: 1.45rem; font-weight: bold; line-height: 1.2; white-space: nowrap }
.lines { display: flex; flex-wrap: wrap; gap: 0.15rem 0.4rem }
.line-tag {
  padding: 0.1em 0.8em;
  border-radius: 1em;
  color: var(--ink);
  font-weight: bold;
  white-space: nowrap;
}
.tools { display: flex }
.tools button { width: 2.6rem; height: 2.6rem }
.tools :global(svg) { width: 1.35rem; height: 1.35rem }

.playfield {
  display: grid;
  grid-template: minmax(0, 1fr) auto auto / minmax(0, 1fr);
  cursor: pointer;
  touch-action: none;
  -webkit-user-select: none;
  user-select: none;
  -webkit-tap-highlight-color: transparent;
}
.stage, .over-stage { grid-area: 1 / 1 }
.over-stage { display: grid; place-items: end center; container-type: size; pointer-events: none }

/* It's beside the station's name, and keeps to the 37% of the stage that's below every tower. */
.count {
  display: grid;
  place-content: center;
  width: 1.4em;
  height: 1.4em;
  margin: 0 0 0.1em;
  border: 0.07em solid var(--gold);
  border-radius: 50%;
  background: var(--ink);
  color: var(--gold);
  font: bold min(clamp(2.25rem, 10vmin, 6rem), 24cqh) / 1 var(--font-heading);
  forced-color-adjust: none;
  translate: 100%;
}
.announcement {
  display: grid;
  place-content: center;
  margin: 0;
  padding: 0.55rem 1rem;
  font-size: 1.1rem;
  font-weight: bold;
  text-align: center;
}
.controls {
  display: grid;
  grid-template: 4.25rem / minmax(0, 1fr) 12.5rem;
  gap: 0.75rem;
  width: min(100%, 56rem);
  margin-inline: auto;
  padding: 0 1rem 0.9rem;
}
.beats { border-radius: 1.5rem; background: var(--panel) }

.squeeze {
  --jelly: var(--orange);
  height: 100%;
  border: 0;
  border-radius: 2rem 2rem 1rem 1rem;
  background: linear-gradient(#fff5, #fff0 60%), var(--jelly);
  box-shadow: inset 0 -5px #0002;
  color: var(--ink);
  font: bold 1.35rem var(--font-heading);
  transition: scale 0.1s;
}
.squeeze:not(.verdict-none) { scale: 1.03 0.92 }
.verdict-on_beat { --jelly: var(--home) }
.verdict-early, .verdict-late { --jelly: var(--gold) }
.verdict-against { --jelly: var(--lilac) }

.pause { width: 19rem; text-align: center }
.pause h2 { font-size: 1.3rem }
.pause button { width: 100%; min-height: 2.75rem; font-size: 1rem }

@media (max-width: 900px) {
  .board { column-gap: 0.75rem; padding-inline: 0.75rem }
  .lines { flex-direction: column; align-items: end; font-size: 0.75rem }
  h1, .figures dd { font-size: 1.2rem }
  .figures { gap: 0.75rem; white-space: nowrap }
}

/* There's no room for the lines' tags here, and the announcement names them too. */
@media (max-width: 700px) and (orientation: landscape) {
  .lines { display: none }
}

@media (max-width: 700px) and (orientation: portrait) {
  .board { display: grid; grid-template-columns: minmax(0, 1fr) auto; column-gap: 0 }
  .stop { grid-column: span 2; justify-content: space-between; min-height: 2.75rem }
  .announcement { height: 4rem; font-size: 1rem }
  .controls { grid-template: 4.25rem 5rem / minmax(0, 1fr) }
}

@media (max-width: 359px) {
  .figures { gap: 0.5rem }
  .figures dt { letter-spacing: 0 }
  .figures dd { font-size: 1rem }
}

@media (max-height: 480px) {
  .board { padding-block: 0.1rem }
  .board:has(.night) { padding-top: 1.1rem }
  .night { top: 0.1rem; font-size: 0.75rem }
  h1, .figures dd { font-size: 1rem }
  .lines { font-size: 0.7rem }
  .announcement { padding-block: 0.15rem; font-size: 0.85rem }
  .controls { grid-template-rows: 2.75rem; padding-bottom: 0.35rem }
}
