/* The panel */

.panel {
  display: flex;
  flex-direction: column;
  justify-content: space-between;
  gap: 0.4rem;
  padding: 1.05rem 1.25rem;
  font-variant-numeric: tabular-nums;
}

.tallies {
  display: flex;
  justify-content: space-between;
  margin: 0;
}

.tallies > div { display: block }

.panel .tallies dt { font-size: 0.66rem; letter-spacing: 0.04em }

.tallies dd {
  margin: 0;
  font: 700 1.6rem / 1.1 var(--font-heading);
  white-space: nowrap;
}

.tallies dd.target {
  color: var(--faded);
  font: 0.7rem / 1.1 var(--font-sans);
}

.tallies small { font-size: 0.85rem }

.tallies .late { color: var(--berry) }

.gauges {
  display: grid;
  gap: 0.1rem;
  margin: 0 -0.35rem;
  padding: 0;
  font-size: 0.8rem;
  list-style: none;
}

.gauges li {
  margin: 0;
  counter-increment: side;
}

.gauges button {
  display: grid;
  grid-template-columns: 1fr auto;
  align-items: baseline;
  gap: 0;
  width: 100%;
  min-height: 0;
  padding: 0.1rem 0.35rem 0.3rem;
  border-radius: 8px;
  color: var(--ink);
  font: inherit;
  text-align: start;
  white-space: nowrap;
  opacity: 1;
}

.gauges [aria-pressed="true"] {
  background: #f9dc8c;
  box-shadow: 0 0 0 2px var(--navy);
}

/* The key that chooses the side */
.gauges b::before {
  content: counter(side) " ";
  color: var(--faded);
  font-size: 0.7rem;
  font-weight: 400;
}

.gauges small {
  color: #1f5188;
  font-size: 0.8em;
}

.gauges .bare .count {
  color: var(--berry);
  font-weight: 700;
}

/* Wool lies over gray fur. The notch in the middle is where a side starts to show wolf. */
.gauge {
  position: relative;
  display: flex;
  grid-column: 1 / -1;
  height: 16px;
  overflow: hidden;
  border: 2px solid #454859;
  border-radius: 8px;
  background: #666b7e;
}

.gauge .kept {
  background: radial-gradient(ellipse 4.5px 2.8px, #fffdf5 80%, #d8c59c) 0 0 / 8px 6px;
}

.gauge .darned {
  --strand: transparent 0 3px, var(--cream) 3px 4.5px;
  background:
    repeating-linear-gradient(50deg, var(--strand)),
    repeating-linear-gradient(-35deg, var(--strand)),
    var(--darn);
}

.gauge::after {
  content: "";
  position: absolute;
  inset: 0 auto 0 50%;
  border-left: 2px solid var(--berry);
}

.running .gauge {
  border-color: var(--berry);
  box-shadow: 0 0 0 3px rgb(217 80 60 / 0.3);
}

.ledger {
  display: flex;
  justify-content: space-between;
  color: var(--faded);
  font-size: 0.68rem;
  text-align: center;
  white-space: nowrap;
}

.ledger b, .ledger i {
  display: block;
  color: var(--ink);
  font: 700 1.25rem / 1.2 var(--font-heading);
}

.buttons {
  display: flex;
  flex-wrap: wrap;
  gap: 0.25rem 0.35rem;
  touch-action: manipulation;
}

.buttons button {
  flex: auto;
  justify-content: start;
  gap: 0.3rem;
  min-height: clamp(1.65rem, 4.3dvh, 2.75rem);
  padding: 0 0.4rem;
  font-size: 0.8rem;
}

/* Bite thread, Bleat and Keep facing have a row each, and the rest go in pairs. */
.buttons button:is(:nth-child(1), :nth-child(4), :nth-child(5)) { flex-basis: 100% }

.buttons kbd {
  margin-left: auto;
  padding-inline: 0.15rem;
  font-size: 0.7rem;
}

.buttons [aria-pressed="true"] {
  background: var(--navy);
  color: var(--cream);
}

.buttons [aria-pressed="true"] kbd { color: inherit }
