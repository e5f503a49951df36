/* Dialogs */

.leaflet {
  width: min(62rem, 100vw - 1.5rem);
  max-width: none;
  background: var(--linen);
}

.leaflet header {
  display: flex;
  align-items: center;
  justify-content: space-between;
}

.leaflet h2 { font: 700 1.7rem var(--font-heading) }

.help {
  display: flex;
  flex-wrap: wrap;
  gap: 1rem 2.5rem;
}

.help > * {
  display: grid;
  flex: 1 1 16rem;
  align-content: start;
  gap: 0.75rem;
}

.help ul {
  flex-grow: 8;
  margin: 0;
  padding: 0;
  font-size: 1rem;
  list-style: none;
}

.gallery {
  display: flex;
  flex-wrap: wrap;
  justify-content: center;
  gap: 0.75rem 1.25rem;
}

.gallery figure {
  width: min(12.5rem, 45%);
  margin: 0;
}

.gallery figcaption {
  display: grid;
  justify-items: center;
  gap: 0.15rem;
  margin: 0;
  color: var(--faded);
  text-align: center;
}

.gallery b { color: var(--ink) }

.gallery .awards { font-size: 0.9rem }

.empty-hoop {
  aspect-ratio: 1;
  margin: 7% 2% 6%;
  border: 6px double #d9ad6f;
  border-radius: 50%;
  background: #f0e4c8;
}
