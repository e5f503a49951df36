/* On a small screen the field gets all the room, and the header and the cards lie over it. */

@media (max-width: 66rem), (max-height: 38rem) {
  .game {
    --header-height: 3.5rem;
    /* The field leaves this much height for a line of advice, the gap and the padding. */
    --room-for-advice: 2.6rem;
    --stage-width: min(100vw - var(--panel-width) - 1.5rem, (100dvh - var(--room-for-advice)) * 1.6);
    gap: 0.4rem 0.6rem;
    padding: 0.3rem 0;
  }

  /* The veil begins where the header ends, so what's in the header shrinks, and never wraps. */
  .game > header {
    position: fixed;
    inset: 0 0 auto;
    z-index: 2;
    gap: 0.1rem 0.5rem;
    height: var(--header-height);
    padding: 0 0.6rem;
    background: var(--navy);
  }

  h1 {
    flex: 1 0 6.5rem;
    font-size: clamp(0.85rem, 2.3vw, 1.9rem);
    line-height: 1.05;
    white-space: normal;
  }

  .week { flex: 0 1 27rem; gap: 0; min-width: 0 }

  .week button { flex: 1; min-width: 0; padding-inline: 0 }

  .week .awards { font-size: min(0.6rem, 1.3vmax) }

  .game.playing > header, .buttons :is(kbd, svg), .gauges b::before { display: none }

  .veil {
    position: fixed;
    top: var(--header-height);
    z-index: 1;
    padding-block: 0.25rem;
    border-radius: 0;
    background: rgb(24 36 44 / 0.7);
  }

  .sampler { padding: 1rem 1.25rem }

  .words { gap: 0.4rem; font-size: 0.875rem }

  .words button { font-size: 0.875rem }

  .heads span { width: 1.7rem; height: 1.7rem; border-width: 3px }

  .words h2 { font-size: 1.6rem }

  .words blockquote { font-size: 1rem }

  .advice { font-size: 0.9rem; line-height: 1.15 }

  .panel { gap: 0.35rem; padding: 0.6rem; outline: none }

  .tallies dd { font-size: 1.2rem }

  .panel .tallies dt { grid-column: 1 / -1; font-size: 0.62rem; line-height: 1.1 }

  .tallies dd.target, .tallies small { font-size: 0.62rem }

  .gauges { grid-template-columns: 1fr 1fr; gap: 2px; margin-inline: -0.25rem; font-size: 0.65rem }

  .gauges button { padding-inline: 0.25rem }

  .gauge { height: 12px }

  .ledger { margin: 0; font-size: 0.58rem }

  .ledger b, .ledger i { display: inline; font-size: 0.7rem }

  .buttons { display: grid; grid-template-columns: repeat(4, 1fr); gap: 0.25rem }

  .buttons button:first-child { grid-column: span 2 }

  .buttons button {
    justify-content: center;
    min-height: 2.6rem;
    padding: 0;
    font-size: 0.75rem;
    line-height: 1.05;
    white-space: normal;
  }

  .sampler:not(.brief) { grid-template-columns: 1fr 1.7fr }
}

/* A narrow gauge still shows its darns, but only a screen reader gets their number. */
@media (max-width: 22rem), (orientation: landscape) and ((max-width: 66rem) or (max-height: 38rem)) {
  .gauges small { position: absolute; clip-path: inset(50%); width: 1px; overflow: hidden }
}

@media (max-width: 66rem) and (orientation: portrait) {
  .game { --header-height: 6.3rem; grid-template-columns: calc(100vw - 1rem) }

  .game > header { display: grid; grid-template-columns: 1fr auto; align-content: center }

  h1 { font-size: clamp(1.2rem, 2.3vw, 1.9rem) }

  .week { order: 1; grid-column: 1 / -1 }

  .stage {
    /* Upright, the panel goes under the field too, and the advice may take two lines. */
    --room-for-advice-and-panel: 15.6rem;
    width: min(100%, (100dvh - var(--room-for-advice-and-panel)) / 1.6);
    margin: auto;
  }

  .canvases { aspect-ratio: 600 / 960 }

  .sampler:not(.brief) { grid-template-columns: 1fr; gap: 0.3rem }

  .sampler .portrait { width: min(100%, 29dvh); margin: auto }

  .panel { gap: 0.25rem; order: 1 }

  .tallies > div { display: grid; grid-template-columns: auto 1fr; align-items: baseline; gap: 0 0.2rem }

  .ledger { justify-content: center; gap: 0.4rem; font-size: 0.68rem; line-height: 1.2 }

  .buttons { grid-template-columns: repeat(7, 1fr); gap: 0.15rem; margin-inline: -0.25rem }

  .buttons button { font-size: min(0.75rem, 3.4vw) }

  .buttons button:first-child { grid-column: auto }

  .advice { min-height: 2.3em; font-size: min(0.9rem, 3.7vw) }
}
