@import "stet/look";

@palette { color: #b92f14; gray: warm; buttons: ink }

/* The colors are the press's, from src/press/inks.stet, with a darker red for text. */
:root {
  --paper: #f1e8d2;
  --ink: #1f1b18;
  --red: #b92f14;
  --pencil: #1456c4;
  --radius: 0;
  --font-sans: Georgia, "Times New Roman", "Liberation Serif", serif;
  --font-heading: "Arial Narrow", "Liberation Sans Narrow", sans-serif-condensed, Impact, sans-serif;
  --rule: 1px solid var(--ink);
}

html, body { background: var(--paper); color: var(--ink) }
h1, h2, h3, p, figure, dl, dd, ul { margin: 0 }
h1, h2, h3 { font-family: var(--font-heading); font-weight: 700; text-transform: uppercase }

button {
  border: 1.5px solid var(--ink);
  background: none;
  box-shadow: none;
  color: var(--ink);
  font: 700 0.95rem var(--font-heading);
  letter-spacing: 0.04em;
  text-transform: uppercase;
}

button.primary, button[aria-pressed="true"] { background: var(--ink); color: var(--paper) }

@media (hover: hover) {
  button:enabled:not([aria-disabled="true"]):hover { border-color: var(--red); background: var(--red); color: var(--paper) }
}

/* The sheet and its banner */

.paper { max-width: 92rem; margin: 0 auto; padding: 0.4rem 1.25rem 3rem; background: none; color: inherit; outline: none }

.banner {
  display: grid;
  grid-template-columns: 14rem 1fr 14rem;
  align-items: center;
  border-bottom: 5px double var(--ink);
  text-align: center;
}

.banner h1 { font-size: clamp(2rem, 6.4vw, 5.2rem); letter-spacing: -0.01em; line-height: 1.05 }
.ear { padding: 0.3rem; border: var(--rule); font-size: 0.9rem; font-style: italic; line-height: 1.25 }
.ear b { display: block; font-size: 1.1rem; font-style: normal }

.spread {
  display: grid;
  grid-template: "notables stage desk" auto "shelf shelf shelf" auto / 14rem minmax(0, 1fr) 14rem;
  gap: 1rem 1.25rem;
  padding-top: 0.6rem;
}

section > h2 { margin-bottom: 0.5rem; border-bottom: 2px solid var(--ink); font-size: 1.15rem; letter-spacing: 0.04em; line-height: 2.2rem }

/* The picture is kept short enough to be seen whole, with its docket and caption. */

.stage { grid-area: stage; justify-self: center; width: min(100%, max(26rem, (100svh - 16rem) * 4 / 3)) }
.stage .frame { border: 2px solid var(--ink) }
.stage canvas { display: block; width: 100%; aspect-ratio: 4 / 3; cursor: pointer; touch-action: none; user-select: none }
figcaption { padding-top: 0.35rem; font-size: 1rem; line-height: 1.3 }
.bulletin { display: flex; align-items: center; gap: 0.6rem; height: 2.2rem; font-size: clamp(0.9rem, 3.6vw, 1.5rem); line-height: 1 }
.bulletin span { padding: 0.25rem 0.4rem; background: var(--red); color: var(--paper); font-size: 0.7em; letter-spacing: 0.06em }

/* The order in hand, and the others */

.docket {
  display: grid;
  grid-template: "count needs fire" auto "count remark fire" auto / auto minmax(0, 1fr) auto;
  align-items: center;
  gap: 0 0.8rem;
  padding: 0.35rem 0.6rem;
  border: 2px solid var(--ink);
  border-top: 0;
  font-size: 1rem;
  line-height: 1.25;
}

.count { grid-area: count; font-size: 0.9rem; text-align: center }
.count b { display: block; font: 700 2rem/1 var(--font-heading) }
.needs { grid-area: needs }
.remark { grid-area: remark; color: var(--pencil); font-weight: 700 }
.fire { grid-area: fire; min-height: 2.75rem; font-size: 1.2rem }
.fire[aria-disabled="false"] { border-color: var(--red); background: var(--red); color: var(--paper) }
.orders div { display: grid; grid-template-columns: 1fr 1fr; gap: 0.4rem }
.orders button { padding-inline: 0.1rem; font-size: 0.85rem; letter-spacing: 0 }

/* Persons of weight */

.notables { grid-area: notables }
.notables h2 { margin-bottom: 0 }
.notables ul { padding: 0; list-style: none }
.notables li { margin: 0; border-bottom: var(--rule) }
.notables > p { padding-top: 0.6rem; font-size: 0.95rem; line-height: 1.3 }

.notables button {
  position: relative;
  display: grid;
  grid-template-columns: 3.9rem 1fr;
  gap: 0.3rem;
  width: 100%;
  height: auto;
  padding: 0.55rem 0 0.55rem 0.3rem;
  border: 0;
  font: 0.85rem/1.25 var(--font-sans);
  letter-spacing: 0;
  text-align: left;
  text-transform: none;
  white-space: normal;
}

.notables button .portrait { width: 100%; height: auto; border-radius: 0.5rem; background: var(--paper) }
.notables button span > * { display: block }
.notables button b { font: 700 1.15rem/1.15 var(--font-heading); text-transform: uppercase }
.notables mark { position: absolute; top: -0.3rem; right: 0; padding: 0.1rem 0.35rem; rotate: 5deg; background: var(--pencil); color: var(--paper); font: 700 0.85rem var(--font-heading); text-transform: uppercase }

/* The shelf */

.shelf { grid-area: shelf }
.shelf ul { display: grid; grid-template-columns: repeat(4, minmax(0, 1fr)); padding: 0; list-style: none; text-align: center }
.shelf li { margin: 0 }
.shelf :is(canvas, .dust) { display: block; width: 100%; height: auto; aspect-ratio: 46 / 32 }
.shelf .dust { background: radial-gradient(closest-side, #1f1b1826 96%, #0000) 50% 92% / 50% 14% no-repeat }
.shelf h3 { padding-top: 0.2rem; border-top: 6px solid var(--ink); font-size: 1.05rem }

/* Below the fold */

.below-the-fold { display: grid; grid-template-columns: minmax(0, 1fr) 17rem; gap: 1rem 2rem; margin-top: 1.2rem; border-top: 5px double var(--ink) }
.back-issues :is(tr, th, td) { --row-background: var(--paper); background: var(--paper); white-space: normal }
.back-issues .old-headline { flex-basis: 100% }  /* On a narrow screen, a row is a card whose cells wrap. */
.back-issues mark { padding: 0.05rem 0.3rem; background: var(--red); color: var(--paper); font: 700 0.85rem var(--font-heading); text-transform: uppercase }
.keys dl > div { min-height: 0; padding-block: 0.15rem; border: 0 }
.keys dl { columns: auto; font-size: 0.9rem }
.keys kbd kbd { border: var(--rule); background: none; color: var(--ink) }

/* The wheel and its readings */

.desk { grid-area: desk; display: grid; align-content: start; gap: 0.9rem }
.wheel input { width: 100%; accent-color: var(--red) }
.wheel .row { --gap: 0.4rem; margin-top: 0.5rem }
.wheel button { flex: 1; padding-inline: 0.4rem }
.speed { font-size: 1rem; text-align: center }
.readings { display: grid; grid-template-columns: 1fr 1fr; gap: 1px; border: var(--rule); background: var(--ink); text-align: center }
.readings div { padding: 0.3rem 0; background: var(--paper) }
.readings dt { color: inherit; font-size: 0.9rem; font-style: italic }
.readings dd { font: 700 2rem/1 var(--font-heading) }
.alarming, .clay { color: var(--red) }
.diagram svg { display: block; width: min(100%, 13rem); margin: auto; fill: currentColor }
.diagram path { fill: none; stroke: currentColor; stroke-width: 3.5; stroke-linecap: round; stroke-linejoin: round }
.pulls { min-height: 3.9em; font-size: 0.95rem; line-height: 1.3 }

/* The front page. Its backdrop is the flashbulb. */

.front-page {
  width: min(62rem, 100vw - 1rem);
  max-width: none;
  max-height: calc(100dvh - 1rem);
  padding: 0.6rem 1.4rem 0;
  border: 0;
  background: var(--paper);
  color: var(--ink);
  box-shadow: 0 1rem 3rem #000a;
  animation: none;
  transition: none;
}

.front-page::backdrop { background: #1f1b18cc; backdrop-filter: none; animation: none; transition: none }

/* `entrance` in src/views/front_page.stet is the sum of the paper's two times. */
@media (prefers-reduced-motion: no-preference) {
  .front-page { animation: hot-off-the-press 0.7s 0.75s ease-out backwards }
  .front-page::backdrop { animation: flashbulb 1.3s }
}

@keyframes flashbulb { 0%, 8% { background: #fff } 50% { background: #fff0 } }
@keyframes hot-off-the-press { from { transform: rotate(-1.5turn) scale(0) } }

.front-page article { display: block }
.masthead { font-size: clamp(1.6rem, 5vw, 2.7rem); font-weight: 700; line-height: 1.15; text-align: center }
.dateline { display: flex; justify-content: space-between; gap: 1rem; border-top: var(--rule); border-bottom: 4px double var(--ink); font-size: 0.85rem; text-transform: uppercase; letter-spacing: 0.05em }
.kicker { color: var(--red) }
.headline { margin-top: 0.4rem; font-size: clamp(2rem, 6vw, 3.7rem); line-height: 0.95; text-align: center; text-wrap: balance }
.deck { margin: 0.2rem 0 0.6rem; font-size: 1.25rem; font-style: italic; line-height: 1.25; text-align: center }
.report { display: grid; grid-template-columns: minmax(0, 8fr) minmax(0, 5fr); gap: 1rem }
.report canvas { display: block; width: 100%; outline: 2px solid var(--ink); outline-offset: -2px }
.copy { font-size: 0.98rem; line-height: 1.25 }
.copy > p + p { text-indent: 1em }
.copy h3 { margin-top: 0.5rem; padding-top: 0.3rem; border-top: var(--rule); font-size: 1.05rem }
.copy ul { padding-left: 1.1rem; list-style: square }
.copy li { margin: 0 }
.copy .portrait { float: right; width: 5.2rem; margin: 0 0 0.4rem 0.4rem; border: var(--rule) }
.copy .leader { clear: both }
.front-page footer { position: sticky; bottom: 0; display: flex; flex-wrap: wrap; justify-content: center; gap: 0.5rem; margin: 0; padding: 0.6rem 0 0.8rem; border: 0; background: var(--paper) }

.portrait { stroke: var(--ink); stroke-width: 1.1; stroke-linecap: round; stroke-linejoin: round }
.fill-black { fill: var(--ink) }
.fill-paper { fill: var(--paper) }
.fill-red { fill: #d63d1f }
.fill-hollow { fill: none }

@media (max-width: 46rem) {
  .front-page { padding-inline: 0.7rem }
  .report { grid-template-columns: minmax(0, 1fr) }
  .front-page footer button { padding-inline: 0.5rem; font-size: 0.85rem }
  .dateline :last-child { display: none }
}

@media (max-width: 66rem) {
  .banner { display: block }
  .banner h1 { font-size: min(11vw, 4.5rem) }
  .ear:not(.record) { display: none }
  .record { display: flex; flex-wrap: wrap; justify-content: center; align-items: baseline; gap: 0 0.6rem; padding: 0.15rem 0; border-width: 1px 0 0 }
  .spread { grid-template: "stage stage" "notables desk" "shelf shelf" / 1fr 1fr }
  .below-the-fold { grid-template-columns: minmax(0, 1fr) }
}

@media (max-width: 34rem) {
  .paper { padding-inline: 0.5rem }
  .back-issues { padding-inline: 0.5rem }
  .spread { grid-template: "stage" "notables" "desk" "shelf" / minmax(0, 1fr) }
  .readings { grid-template-columns: repeat(4, 1fr) }
  .shelf ul { grid-template-columns: repeat(2, minmax(0, 1fr)) }
  .stage figcaption { min-height: 4.3em; font-size: 0.9rem }
  .docket { grid-template: "count remark fire" minmax(3.75em, auto) "needs needs needs" auto / auto minmax(0, 1fr) auto; gap: 0 0.5rem; padding: 0.15rem 0.35rem; font-size: 0.85rem; line-height: 1.2 }
  .count { font-size: 0.75rem }
  .count b { font-size: 1.7rem }
  .fire { padding-inline: 0.5rem; font-size: 1.05rem }
  .notables ul { display: grid; grid-template-columns: repeat(5, minmax(0, 1fr)) }
  .notables button { grid-template-columns: minmax(0, 1fr); padding: 0.2rem 0.2rem 1.4rem; font-size: 0.75rem; text-align: center }
  .notables mark { inset: auto 0 0.15rem; padding-inline: 0; rotate: none; font-size: 0.8rem; white-space: nowrap }
  .notables button :is(b, i), .notables h2, .wheel h2 { display: none }
}

/* A phone has no keys, but a narrow or zoomed window does. */
@media (max-width: 34rem) and (pointer: coarse) {
  .keys { display: none }
}
