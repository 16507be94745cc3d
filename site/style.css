@import "stet/look";

@palette { color: #b92f14; gray: warm; buttons: ink }

/* The colors are the press's, from src/press/inks.stet. */
:root {
  --paper: #f1e8d2;
  --ink: #1f1b18;
  --red: #b92f14;
  --pencil: #1456c4;
  --radius: 0;
  --font-sans: Georgia, "Times New Roman", "Liberation Serif", serif;
  --font-heading: "Arial Narrow", "Liberation Sans Narrow", sans-serif-condensed, Impact, sans-serif;
  --rule: 1px solid var(--ink);
}

html, body { background: var(--paper); color: var(--ink) }
h1, h2, h3, p, figure, dl, dd, ul { margin: 0 }
h1, h2, h3 { font-weight: 700; text-transform: uppercase }

button {
  border: 1.5px solid var(--ink);
  background: none;
  box-shadow: none;
  color: var(--ink);
  font: 700 0.95rem var(--font-heading);
  letter-spacing: 0.04em;
  text-transform: uppercase;
}

button.primary, button[aria-pressed="true"] { background: var(--ink); color: var(--paper) }

@media (hover: hover) {
  button:enabled:hover { border-color: var(--red); background: var(--red); color: var(--paper) }
}

/* The sheet and its banner */

.paper { max-width: 92rem; margin: 0 auto; padding: 0.4rem 1.25rem 3rem; background: none; color: inherit; outline: none }

.banner {
  display: grid;
  grid-template-columns: 14rem 1fr 14rem;
  align-items: center;
  border-bottom: 5px double var(--ink);
  text-align: center;
}

.banner h1 { font-size: clamp(2rem, 6.4vw, 5.2rem); letter-spacing: -0.01em; line-height: 1.05 }
.ear { padding: 0.3rem; border: var(--rule); font-size: 0.9rem; font-style: italic; line-height: 1.25 }
.ear b { display: block; font-size: 1.1rem; font-style: normal }

.spread {
  display: grid;
  grid-template: "notables stage desk" auto / 14rem minmax(0, 1fr) 14rem;
  gap: 1rem 1.25rem;
  padding-top: 0.6rem;
}

section > h2 { margin-bottom: 0.5rem; border-bottom: 2px solid var(--ink); font-size: 1.15rem; letter-spacing: 0.04em; line-height: 2.2rem }

/* The picture is kept short enough to be seen whole, with its caption. */

.stage { grid-area: stage; justify-self: center; width: min(100%, max(26rem, (100svh - 12rem) * 4 / 3)) }
.stage .frame { border: 2px solid var(--ink) }
.stage canvas { display: block; width: 100%; aspect-ratio: 4 / 3; touch-action: none; user-select: none }
figcaption { padding-top: 0.35rem; font-size: 1rem; line-height: 1.3 }
.bulletin { display: flex; align-items: center; gap: 0.6rem; height: 2.2rem; font-size: clamp(0.9rem, 3.6vw, 1.5rem); line-height: 1 }
.bulletin span { padding: 0.25rem 0.4rem; background: var(--red); color: var(--paper); font-size: 0.7em; letter-spacing: 0.06em }

/* The wheel and its readings */

.desk { grid-area: desk; display: grid; align-content: start; gap: 0.9rem }
.wheel input { width: 100%; accent-color: var(--red) }
.wheel .row { --gap: 0.4rem; margin-top: 0.5rem }
.wheel button { flex: 1; padding-inline: 0.4rem }
.speed { font-size: 1rem; text-align: center }
.readings { display: grid; grid-template-columns: 1fr 1fr; gap: 1px; border: var(--rule); background: var(--ink); text-align: center }
.readings div { padding: 0.3rem 0; background: var(--paper) }
.readings dt { color: inherit; font-size: 0.9rem; font-style: italic }
.readings dd { font: 700 2rem/1 var(--font-heading) }
.alarming { color: var(--red) }

@media (max-width: 66rem) {
  .banner { display: block }
  .banner h1 { font-size: min(11vw, 4.5rem) }
  .ear { display: none }
  .spread { grid-template: "stage stage" "notables desk" / 1fr 1fr }
}

@media (max-width: 34rem) {
  .paper { padding-inline: 0.5rem }
  .spread { grid-template: "stage" "notables" "desk" / minmax(0, 1fr) }
  .readings { grid-template-columns: repeat(4, 1fr) }
}
