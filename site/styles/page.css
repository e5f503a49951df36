/* The page is a piece of navy knitting. */
body {
  color: var(--ink);
  background:
    radial-gradient(ellipse 4px 8px, #2c4150 85%, transparent) 0 0 / 9px 14px,
    var(--navy);
}

.game {
  --panel-width: 15.5rem;
  --stage-width: max(34rem, min(100vw - var(--panel-width) - 3rem, (100dvh - 8.5rem) * 1.6));
  display: grid;
  grid-template-columns: var(--stage-width) var(--panel-width);
  gap: 0.75rem 1rem;
  place-content: center;
  min-height: 100dvh;
  padding: 0.5rem 0;
  background: none;
}

.game > header {
  grid-column: 1 / -1;
  display: flex;
  align-items: center;
  gap: 1rem;
  color: var(--cream);
}

h1 {
  margin: 0 auto 0 0;
  font-size: clamp(1.2rem, 2.3vw, 1.9rem);
  font-style: italic;
  letter-spacing: 0;
  white-space: nowrap;
}

.week, .tools {
  display: flex;
  gap: 0.25rem;
}

.week button {
  display: grid;
  justify-items: center;
  gap: 0.2rem;
  padding: 0.3rem 0.55rem 0.4rem;
  border-radius: 8px;
  color: var(--cream);
  font-size: 0.85rem;
  font-weight: 600;
}

.week button:hover, .tools button:hover { background: rgb(255 255 255 / 0.14) }

.week button[aria-current] {
  background: var(--linen);
  color: var(--ink);
}

.tools button {
  background: none;
  color: var(--cream);
}

.game > header :focus-visible { outline-color: var(--gold) }

/* Linen, with a running stitch round its edge */

.sampler, .panel {
  border-radius: 14px;
  outline: 2px dashed #cf9f86;
  outline-offset: -8px;
  background: var(--linen);
  box-shadow: 0 8px 24px rgb(0 0 0 / 0.35);
}

.buttons button:not(.primary, [aria-pressed="true"]), .sampler button:not(.primary) {
  background-color: #ebdcbd;
}
