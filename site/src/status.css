.figures {
  display: grid;
  grid-template-columns: repeat(3, 1fr);
  gap: 6px;
  margin: 0;
  text-align: center;
}

.figures div { display: flex; flex-direction: column-reverse; }
.figures dt { color: var(--faded-ink); font-size: 0.75rem; }
.figures dd { margin: 0; font: 700 1.7rem/1.1 var(--font-heading); font-variant-numeric: lining-nums; }

.deal { display: flex; align-items: center; justify-content: space-between; gap: 8px; color: var(--paper); }
.deal p { margin: 0; font: 700 1.1rem/1.2 var(--font-heading); overflow-wrap: anywhere; }
.deal button { flex: none; background: #ffffff1c; color: inherit; font-size: 0.8rem; }
.deal button:hover { background: #ffffff33; }

/* Its height is fixed, so that the map doesn't move under the pointer as the words change. The layouts
   in app.css leave room for that height. */
:global(main) { --lookout-height: 3.25rem; }

.lookout {
  display: flex;
  align-items: center;
  gap: 10px;
  height: var(--lookout-height);
  padding: 0 14px;
  border-radius: 14px;
  background: #0c3d50;
  color: var(--paper);
  transition: background-color 150ms;
}

.lookout.harmful { background: #9c2a1e; }
.lookout p { flex: 1; margin: 0; max-height: 100%; overflow-y: auto; line-height: 1.25; text-align: center; }
.lookout div { display: flex; align-items: center; gap: 0 10px; }
.lookout b { font-size: 1.15rem; color: #ffdf80; }
.lookout button { background: #ffdf80; color: var(--ink); font-weight: 700; }

/* In a small window the forecast has more lines, and Place goes below the gain. The media queries in
   app.css spell out this 30rem and this 4.1rem, so change those with them. */
@media (max-width: 40rem), (max-height: 30rem) {
  :global(main) { --lookout-height: 4.1rem; }
  .lookout { padding: 0 8px; font-size: 0.78rem; }
  .lookout div { flex-direction: column; }
  .lookout b { font-size: 0.95rem; line-height: 1.2; }
}
