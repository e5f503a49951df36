@import "stet/look";

@palette { color: #b23a2a; gray: warm }

:root {
  --font-heading: Georgia, "Times New Roman", serif;
  --radius: 10px;
  --cream: #fff6e0;
  --linen: #f8efdb;
  --ink: #2e2733;
  --faded: #6b5d52;
  --berry: #b23a2a;
  --gold: #f0c04f;
  --navy: #263845;
}

/* The page is a piece of navy knitting. */
body {
  color: var(--ink);
  background:
    radial-gradient(ellipse 4px 8px, #2c4150 85%, transparent) 0 0 / 9px 14px,
    var(--navy);
}

.game {
  --panel-width: 15.5rem;
  --stage-width: max(34rem, min(100vw - var(--panel-width) - 3rem, (100dvh - 8.5rem) * 1.6));
  display: grid;
  grid-template-columns: var(--stage-width) var(--panel-width);
  gap: 0.75rem 1rem;
  place-content: center;
  min-height: 100dvh;
  padding: 0.5rem 0;
  background: none;
}

.game > header {
  grid-column: 1 / -1;
  display: flex;
  align-items: center;
  gap: 1rem;
  color: var(--cream);
}

h1 {
  margin: 0 auto 0 0;
  font-size: clamp(1.2rem, 2.3vw, 1.9rem);
  font-style: italic;
  letter-spacing: 0;
  white-space: nowrap;
}

.week, .tools {
  display: flex;
  gap: 0.25rem;
}

.week button {
  display: grid;
  justify-items: center;
  gap: 0.2rem;
  padding: 0.3rem 0.55rem 0.4rem;
  border-radius: 8px;
  color: var(--cream);
  font-size: 0.85rem;
  font-weight: 600;
}

.week button:hover, .tools button:hover { background: rgb(255 255 255 / 0.14) }

.week button[aria-current] {
  background: var(--linen);
  color: var(--ink);
}

.tools button {
  background: none;
  color: var(--cream);
}

.game > header :focus-visible { outline-color: var(--gold) }

/* The field */

.stage {
  position: relative;
  align-self: start;
}

.canvases {
  position: relative;
  aspect-ratio: 960 / 600;
  overflow: hidden;
  border-radius: 14px;
  outline: none;
  box-shadow: 0 8px 24px rgb(0 0 0 / 0.4);
  cursor: crosshair;
  touch-action: none;
  user-select: none;
}

.canvases canvas {
  position: absolute;
  width: 100%;
  height: 100%;
}

.veil {
  position: absolute;
  inset: 0;
  display: grid;
  overflow: auto;
  padding: 0.75rem;
  border-radius: 14px;
  background: rgb(24 36 44 / 0.3);
}

.advice {
  grid-column: 1 / -1;
  min-height: 1.5em;
  color: var(--cream);
  font: italic 1.15rem / 1.3 var(--font-heading);
  text-align: center;
}

/* Linen, with a running stitch round its edge */

.sampler, .panel {
  border-radius: 14px;
  outline: 2px dashed #cf9f86;
  outline-offset: -8px;
  background: var(--linen);
  box-shadow: 0 8px 24px rgb(0 0 0 / 0.35);
}

.panel button:not(.primary, [aria-pressed="true"]), .sampler button:not(.primary) {
  background-color: #ebdcbd;
}

/* Cards */

.sampler {
  display: grid;
  grid-template-columns: 1fr 1.1fr;
  align-items: center;
  gap: 1.5rem;
  width: min(100%, 50rem);
  margin: auto;
  padding: 1.5rem 1.75rem;
  animation: settle 0.3s ease-out;
}

.sampler.brief {
  grid-template-columns: 1fr;
  width: auto;
}

.portrait {
  width: 100%;
  height: auto;
}

.words {
  display: grid;
  gap: 0.8rem;
}

.words hgroup p, .tallies dt {
  color: var(--berry);
  font-size: 0.75rem;
  font-weight: 700;
  letter-spacing: 0.08em;
  text-transform: uppercase;
}

.words h2 {
  font: 700 2.1rem / 1.1 var(--font-heading);
  letter-spacing: 0;
}

.words blockquote {
  margin: 0;
  padding: 0;
  border: 0;
  color: var(--ink);
  font: italic 1.1rem / 1.35 var(--font-heading);
}

.words cite {
  color: var(--faded);
  font: 0.8rem var(--font-sans);
  white-space: nowrap;
}

.words cite::before { content: " — " }

.words > * { margin: 0 }

.tip { font-weight: 600 }

.words .row { margin-top: 0.3rem }

.heads {
  display: flex;
  flex-wrap: wrap;
  gap: 0.35rem;
}

.heads span {
  display: grid;
  place-content: center;
  width: 2.1rem;
  height: 2.1rem;
  border: 5px dotted #fff;
  border-radius: 50%;
  background: radial-gradient(circle, var(--ink) 58%, #fff 62%) padding-box;
  box-shadow: 0 0 0 1px #d9ceb6, inset 0 0 0 2px #fff;
  background-color: #fff;
  color: #fff;
  font-size: 0.7rem;
  font-weight: 700;
  animation: pop 0.3s backwards;
}

.heads .missing {
  border: 2px dashed #b9a58a;
  background: none;
  box-shadow: none;
  color: var(--faded);
}

/* Awards are coat buttons. */

.goals {
  display: grid;
  gap: 0.3rem;
  margin: 0;
  padding: 0;
  color: var(--faded);
  list-style: none;
}

.goals li {
  display: flex;
  align-items: center;
  gap: 0.6rem;
  margin: 0;
}

.goals li.won {
  color: var(--ink);
  font-weight: 600;
}

.award {
  flex: none;
  width: 1.35em;
  height: 1.35em;
  border: 1.5px dashed #a8957c;
  border-radius: 50%;
}

.awards {
  display: flex;
  gap: 2px;
  font-size: 0.6rem;
}

.award-full_flock { --button: #d9503c }
.award-tidy_suit { --button: var(--gold) }
.award-brisk_work { --button: #5fb0d6 }

.award.won {
  --hole: rgb(0 0 0 / 0.6) 0.07em, transparent 0.1em;
  border: 0.13em solid color-mix(in srgb, var(--button), black 22%);
  background:
    radial-gradient(circle at 35% 35%, var(--hole)),
    radial-gradient(circle at 65% 35%, var(--hole)),
    radial-gradient(circle at 35% 65%, var(--hole)),
    radial-gradient(circle at 65% 65%, var(--hole)),
    var(--button);
}

/* The panel */

.panel {
  display: flex;
  flex-direction: column;
  justify-content: space-between;
  gap: 0.6rem;
  padding: 1.2rem 1.25rem;
  font-variant-numeric: tabular-nums;
}

.tallies {
  display: flex;
  justify-content: space-between;
  margin: 0;
}

.tallies > div { display: block }

.tallies dd {
  margin: 0;
  font: 700 2.1rem / 1.1 var(--font-heading);
}

.tallies small { font-size: 1rem }

.tallies .late { color: var(--berry) }

.gauges {
  display: grid;
  gap: 0.55rem;
  margin: 0;
  padding: 0;
  font-size: 0.85rem;
  list-style: none;
}

.gauges li {
  display: grid;
  grid-template-columns: 1fr auto;
  margin: 0;
}

.gauges .bare span {
  color: var(--berry);
  font-weight: 700;
}

/* Wool lies over gray fur. The notch in the middle is where a side starts to show wolf. */
.gauge {
  position: relative;
  grid-column: 1 / -1;
  height: 16px;
  overflow: hidden;
  border: 2px solid #454859;
  border-radius: 8px;
  background: #666b7e;
}

.gauge div {
  height: 100%;
  background: radial-gradient(ellipse 4.5px 2.8px, #fffdf5 80%, #d8c59c) 0 0 / 8px 6px;
}

.gauge::after {
  content: "";
  position: absolute;
  inset: 0 auto 0 50%;
  border-left: 2px solid var(--berry);
}

.running .gauge {
  border-color: var(--berry);
  box-shadow: 0 0 0 3px rgb(217 80 60 / 0.3);
}

.ledger {
  display: flex;
  justify-content: space-between;
  color: var(--faded);
  font-size: 0.68rem;
  text-align: center;
  white-space: nowrap;
}

.ledger b, .ledger i {
  display: block;
  color: var(--ink);
  font: 700 1.25rem / 1.2 var(--font-heading);
}

.buttons {
  display: grid;
  gap: 0.35rem;
}

.buttons button { justify-content: start }

.buttons kbd {
  margin-left: auto;
  font-size: 0.7rem;
}

.buttons [aria-pressed="true"] {
  background: var(--navy);
  color: var(--cream);
}

/* Dialogs */

.leaflet {
  width: min(62rem, 100vw - 1.5rem);
  max-width: none;
  background: var(--linen);
}

.leaflet header {
  display: flex;
  align-items: center;
  justify-content: space-between;
}

.leaflet h2 { font: 700 1.7rem var(--font-heading) }

.help {
  display: flex;
  flex-wrap: wrap;
  gap: 1rem 2.5rem;
}

.help > * {
  display: grid;
  flex: 1 1 16rem;
  align-content: start;
  gap: 0.75rem;
}

.help ul {
  flex-grow: 8;
  margin: 0;
  padding: 0;
  font-size: 1rem;
  list-style: none;
}

.gallery {
  display: flex;
  flex-wrap: wrap;
  justify-content: center;
  gap: 0.75rem 1.25rem;
}

.gallery figure {
  width: min(12.5rem, 45%);
  margin: 0;
}

.gallery figcaption {
  display: grid;
  justify-items: center;
  gap: 0.15rem;
  margin: 0;
  color: var(--faded);
  text-align: center;
}

.gallery b { color: var(--ink) }

.gallery .awards { font-size: 0.9rem }

.empty-hoop {
  aspect-ratio: 1;
  margin: 7% 2% 6%;
  border: 6px double #d9ad6f;
  border-radius: 50%;
  background: #f0e4c8;
}

/* On a small screen the field gets all the room, and the header and the cards lie over it. */

@media (max-width: 66rem), (max-height: 38rem) {
  .game > header {
    position: fixed;
    inset: 0 0 auto;
    z-index: 2;
    flex-wrap: wrap;
    gap: 0.1rem 0.5rem;
    padding: 0.3rem 0.6rem;
    background: var(--navy);
  }

  .game.playing > header, .buttons kbd { display: none }

  .veil {
    position: fixed;
    z-index: 1;
    padding-top: 3.6rem;
    border-radius: 0;
    background: rgb(24 36 44 / 0.7);
  }

  .sampler { padding: 1rem 1.25rem }

  .words { gap: 0.4rem; font-size: 0.875rem }

  .words button { font-size: 0.875rem }

  .heads span { width: 1.7rem; height: 1.7rem; border-width: 3px }

  .words h2 { font-size: 1.6rem }

  .words blockquote { font-size: 1rem }

  .game { gap: 0.4rem 0.6rem; padding: 0.3rem 0 }

  .advice { font-size: 0.9rem; line-height: 1.15 }

  .panel { gap: 0.35rem; padding: 0.6rem; outline: none }

  .tallies dd { font-size: 1.4rem }

  .tallies dt { font-size: 0.62rem }

  .gauges { grid-template-columns: 1fr 1fr; gap: 0.2rem 0.6rem; font-size: 0.68rem }

  .gauge { height: 12px }

  .ledger b, .ledger i { font-size: 1rem }

  .buttons { grid-template-columns: 1fr 1fr }

  .buttons button { justify-content: center; gap: 0.25rem; padding-inline: 0; font-size: 0.8rem }

  .game { --stage-width: min(100vw - var(--panel-width) - 1.5rem, (100dvh - 2.6rem) * 1.6) }

  .sampler:not(.brief) { grid-template-columns: 1fr 1.7fr }
}

@media (max-width: 66rem) and (orientation: portrait) {
  .game { grid-template-columns: calc(100vw - 1rem) }

  .week { order: 1; gap: 0; width: 100% }

  .week button { flex: 1; padding-inline: 0 }

  .stage { width: min(100%, (100dvh - 14.6rem) / 1.6); margin: auto }

  .canvases { aspect-ratio: 600 / 960 }

  .veil { padding-top: 6.2rem }

  .sampler:not(.brief) { grid-template-columns: 1fr; gap: 0.3rem }

  .sampler .portrait { width: min(100%, 29dvh); margin: auto }

  .panel { display: grid; grid-template-columns: 2fr 3fr; gap: 0.3rem 1rem; order: 1 }

  .ledger { grid-area: 1 / 2; align-self: end }

  .gauges, .buttons { grid-column: 1 / -1 }

  .buttons { grid-template-columns: repeat(4, auto) }

  .buttons svg { display: none }

  .advice { min-height: 2.3em }
}

@keyframes settle { from { opacity: 0; translate: 0 10px } }

@keyframes pop { from { opacity: 0; scale: 0.3 } }

@media (prefers-reduced-motion: reduce) {
  .sampler, .heads span { animation: none }
}
