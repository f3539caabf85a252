/* The tiles are square if there's room, and otherwise give up height so that the hint shows. */
.species {
  display: grid;
  grid-template-columns: repeat(auto-fill, minmax(4.2rem, 1fr));
  grid-auto-rows: minmax(0, 1fr);
  gap: 6px;
  min-height: 8.5rem;
}

.species button { position: relative; display: block; padding: 0; transition: scale 120ms; }
.species button:hover { scale: 1.05; }
.species :global(.portrait) { width: 100%; height: 100%; border-radius: var(--radius); }

.species span {
  position: absolute;
  inset: auto auto 0 0;
  min-width: 1.1rem;
  border-top-right-radius: 7px;
  background: var(--paper);
  font-size: 0.7rem;
  font-weight: 700;
  text-align: center;
}

.unseen :global(.portrait) { background: var(--paper-shade); }
.unseen :global(.animal) { filter: brightness(0); opacity: 0.2; }

.rumor { margin: auto 0; color: var(--faded-ink); font: italic 0.95rem/1.3 var(--font-heading); text-align: center; }

.entry { display: grid; justify-items: center; gap: 12px; text-align: center; }
.entry :global(.portrait) { width: 11rem; }
.entry > * { margin: 0; }

/* This is for a low, wide window. Its 72rem is the width at which app.css begins three columns. */
@media (max-height: 45rem) and (min-width: 72rem) {
  .species { grid-template-columns: repeat(4, 1fr); }
  .rumor { font-size: 0.85rem; }
}
