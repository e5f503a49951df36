/* On a small screen the field gets all the room, and the header and the cards lie over it. */

@media (max-width: 66rem), (max-height: 38rem) {
  .game > header {
    position: fixed;
    inset: 0 0 auto;
    z-index: 2;
    flex-wrap: wrap;
    gap: 0.1rem 0.5rem;
    padding: 0.3rem 0.6rem;
    background: var(--navy);
  }

  .game.playing > header, .buttons :is(kbd, svg), .gauges b::before { display: none }

  .veil {
    position: fixed;
    z-index: 1;
    padding-top: 3.6rem;
    border-radius: 0;
    background: rgb(24 36 44 / 0.7);
  }

  .sampler { padding: 1rem 1.25rem }

  .words { gap: 0.4rem; font-size: 0.875rem }

  .words button { font-size: 0.875rem }

  .heads span { width: 1.7rem; height: 1.7rem; border-width: 3px }

  .words h2 { font-size: 1.6rem }

  .words blockquote { font-size: 1rem }

  .game { gap: 0.4rem 0.6rem; padding: 0.3rem 0 }

  .advice { font-size: 0.9rem; line-height: 1.15 }

  .panel { gap: 0.35rem; padding: 0.6rem; outline: none }

  .tallies dd { font-size: 1.2rem }

  .panel .tallies dt { grid-column: 1 / -1; font-size: 0.62rem; line-height: 1.1 }

  .tallies dd.target, .tallies small { font-size: 0.62rem }

  .gauges { grid-template-columns: 1fr 1fr; gap: 2px; margin-inline: -0.25rem; font-size: 0.65rem }

  .gauges button { padding-inline: 0.25rem }

  .gauge { height: 12px }

  .ledger { margin: 0; font-size: 0.58rem }

  .ledger b, .ledger i { display: inline; font-size: 0.7rem }

  .buttons { display: grid; grid-template-columns: repeat(4, 1fr); gap: 0.25rem }

  .buttons button:first-child { grid-column: span 2 }

  .buttons button {
    justify-content: center;
    min-height: 2.6rem;
    padding: 0;
    font-size: 0.75rem;
    line-height: 1.05;
    white-space: normal;
  }

  .game { --stage-width: min(100vw - var(--panel-width) - 1.5rem, (100dvh - 2.6rem) * 1.6) }

  .sampler:not(.brief) { grid-template-columns: 1fr 1.7fr }
}

/* A narrow gauge still shows its darns, but only a screen reader gets their number. */
@media (max-width: 22rem), (orientation: landscape) and ((max-width: 66rem) or (max-height: 38rem)) {
  .gauges small { position: absolute; clip-path: inset(50%); width: 1px; overflow: hidden }
}

@media (max-width: 66rem) and (orientation: portrait) {
  .game { grid-template-columns: calc(100vw - 1rem) }

  .week { order: 1; gap: 0; width: 100% }

  .week button { flex: 1; padding-inline: 0 }

  .stage { width: min(100%, (100dvh - 15.6rem) / 1.6); margin: auto }

  .canvases { aspect-ratio: 600 / 960 }

  .veil { padding-top: 6.2rem }

  .sampler:not(.brief) { grid-template-columns: 1fr; gap: 0.3rem }

  .sampler .portrait { width: min(100%, 29dvh); margin: auto }

  .panel { gap: 0.25rem; order: 1 }

  .tallies > div { display: grid; grid-template-columns: auto 1fr; align-items: baseline; gap: 0 0.2rem }

  .ledger { justify-content: center; gap: 0.4rem; font-size: 0.68rem; line-height: 1.2 }

  .buttons { grid-template-columns: repeat(7, 1fr); gap: 0.15rem; margin-inline: -0.25rem }

  .buttons button { font-size: min(0.75rem, 3.4vw) }

  .buttons button:first-child { grid-column: auto }

  .advice { min-height: 2.3em; font-size: min(0.9rem, 3.7vw) }
}
