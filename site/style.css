@import "stet/look";

@palette { color: #ff7a3d }

:root {
  --font-sans: ui-rounded, "Trebuchet MS", sans-serif;
  --font-heading: ui-rounded, "Arial Rounded MT Bold", "Trebuchet MS", sans-serif;
  --radius: 14px;
  --night: #120a30;
  --panel: #251856;
  --ink: #241650;
  --paper: #fff4dc;
  --orange: #ff8f4d;
  --gold: #ffd45e;
  --lilac: #c3b5ee;
  --home: #7df0b4;
  --astray: #ff9a9a;
  background: var(--night);
}

/* It's always night here. */
main.dark {
  --background: var(--night);
  --foreground: var(--paper);
  --card: var(--panel);
  --popover: var(--panel);
  --muted: var(--panel);
  --accent: #3a2880;
  --secondary: #3a2880;
  --muted-foreground: var(--lilac);
  --border: #3f2f80;
  --input: #8f7dd6;
  --primary-text: #ffb587;
  --primary: var(--orange);
  --primary-foreground: var(--ink);
  --ring: var(--gold);
}

canvas { display: block; width: 100%; height: 100%; min-width: 0; min-height: 0; contain: size }

/* A high-contrast theme can't change what's painted, so it mustn't change what that's painted on. */
canvas { forced-color-adjust: none }

button { font-weight: bold }

.figures { display: flex; gap: 1.75rem; margin: 0 }
.figures dt, hgroup p {
  margin: 0;
  color: var(--lilac);
  font-size: 0.72rem;
  font-weight: bold;
  letter-spacing: 0.09em;
  text-transform: uppercase;
}
.figures dd {
  margin: 0;
  color: inherit;
  font: bold 1.45rem/1.2 var(--font-heading);
  font-variant-numeric: tabular-nums;
  white-space: nowrap;
}
.home { color: var(--home) }
.astray { color: var(--astray) }
.rating { color: var(--gold); white-space: nowrap }
