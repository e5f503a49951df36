/* Cards */

.sampler {
  display: grid;
  grid-template-columns: 1fr 1.1fr;
  align-items: center;
  gap: 1.5rem;
  width: min(100%, 50rem);
  margin: auto;
  padding: 1.5rem 1.75rem;
  animation: settle 0.3s ease-out;
}

.sampler.brief {
  grid-template-columns: 1fr;
  width: auto;
}

.portrait {
  width: 100%;
  height: auto;
}

.words {
  display: grid;
  gap: 0.8rem;
}

.words hgroup p, .tallies dt {
  color: var(--berry);
  font-size: 0.75rem;
  font-weight: 700;
  letter-spacing: 0.08em;
  text-transform: uppercase;
}

.words h2 {
  font: 700 2.1rem / 1.1 var(--font-heading);
  letter-spacing: 0;
}

.words blockquote {
  margin: 0;
  padding: 0;
  border: 0;
  color: var(--ink);
  font: italic 1.1rem / 1.35 var(--font-heading);
}

.words cite {
  color: var(--faded);
  font: 0.8rem var(--font-sans);
  white-space: nowrap;
}

.words cite::before { content: " — " }

.words > * { margin: 0 }

.tip { font-weight: 600 }

.words .row { margin-top: 0.3rem }

.heads {
  display: flex;
  flex-wrap: wrap;
  gap: 0.35rem;
}

.heads span {
  display: grid;
  place-content: center;
  width: 2.1rem;
  height: 2.1rem;
  border: 5px dotted #fff;
  border-radius: 50%;
  background: radial-gradient(circle, var(--ink) 58%, #fff 62%) padding-box;
  box-shadow: 0 0 0 1px #d9ceb6, inset 0 0 0 2px #fff;
  background-color: #fff;
  color: #fff;
  font-size: 0.7rem;
  font-weight: 700;
  animation: pop 0.3s backwards;
}

.heads .missing {
  border: 2px dashed #b9a58a;
  background: none;
  box-shadow: none;
  color: var(--faded);
}

@keyframes settle { from { opacity: 0; translate: 0 10px } }

@keyframes pop { from { opacity: 0; scale: 0.3 } }

@media (prefers-reduced-motion: reduce) {
  .sampler, .heads span { animation: none }
}
