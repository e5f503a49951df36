/* The panel */

.panel {
  display: flex;
  flex-direction: column;
  justify-content: space-between;
  gap: 0.6rem;
  padding: 1.2rem 1.25rem;
  font-variant-numeric: tabular-nums;
}

.tallies {
  display: flex;
  justify-content: space-between;
  margin: 0;
}

.tallies > div { display: block }

.tallies dd {
  margin: 0;
  font: 700 2.1rem / 1.1 var(--font-heading);
}

.tallies small { font-size: 1rem }

.tallies .late { color: var(--berry) }

.gauges {
  display: grid;
  gap: 0.55rem;
  margin: 0;
  padding: 0;
  font-size: 0.85rem;
  list-style: none;
}

.gauges li {
  display: grid;
  grid-template-columns: 1fr auto;
  margin: 0;
}

.gauges .bare span {
  color: var(--berry);
  font-weight: 700;
}

/* Wool lies over gray fur. The notch in the middle is where a side starts to show wolf. */
.gauge {
  position: relative;
  grid-column: 1 / -1;
  height: 16px;
  overflow: hidden;
  border: 2px solid #454859;
  border-radius: 8px;
  background: #666b7e;
}

.gauge div {
  height: 100%;
  background: radial-gradient(ellipse 4.5px 2.8px, #fffdf5 80%, #d8c59c) 0 0 / 8px 6px;
}

.gauge::after {
  content: "";
  position: absolute;
  inset: 0 auto 0 50%;
  border-left: 2px solid var(--berry);
}

.running .gauge {
  border-color: var(--berry);
  box-shadow: 0 0 0 3px rgb(217 80 60 / 0.3);
}

.ledger {
  display: flex;
  justify-content: space-between;
  color: var(--faded);
  font-size: 0.68rem;
  text-align: center;
  white-space: nowrap;
}

.ledger b, .ledger i {
  display: block;
  color: var(--ink);
  font: 700 1.25rem / 1.2 var(--font-heading);
}

.buttons {
  display: grid;
  gap: 0.35rem;
}

.buttons button { justify-content: start }

.buttons kbd {
  margin-left: auto;
  font-size: 0.7rem;
}

.buttons [aria-pressed="true"] {
  background: var(--navy);
  color: var(--cream);
}
