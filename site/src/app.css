main {
  --map-size: min(100dvh - var(--lookout-height) - 1rem, 100vw - 36rem);

  display: grid;
  grid-template:
    "masthead waters records" auto
    "helm     waters records" auto
    "guide    waters records" minmax(0, 1fr)
    / minmax(16rem, 19rem) var(--map-size) minmax(18rem, 22rem);
  justify-content: center;
  row-gap: 12px;
  height: 100dvh;
  padding: 1rem;
  background: radial-gradient(circle, #22758f, var(--sea) 45%, #124a62);
  color: var(--ink);
}

.masthead { grid-area: masthead; display: grid; gap: 8px; color: var(--paper); }
h1 { margin: 0; font-size: 1.6rem; line-height: 1.1; text-align: center; color: inherit; }
h1 em { color: #ffdf80; font-weight: 400; }
nav { display: flex; gap: 6px; }
nav button { flex: auto; padding-inline: 4px; background: #ffffff1c; color: inherit; font-size: 0.8rem; }
nav button:hover { background: #ffffff33; }

.panel {
  display: flex;
  flex-direction: column;
  gap: 10px;
  min-height: 0;
  padding: 12px;
  border-radius: 14px;
  background: var(--paper);
  box-shadow: 0 6px 20px #04222e55;
}

.helm { grid-area: helm; }
.logbook { height: max(26dvh, 8rem); }
.guide { grid-area: guide; overflow-y: auto; }
.waters { grid-area: waters; position: relative; align-self: center; margin-top: -1rem; }
.waters :global(.lookout) { margin-inline: 4.3%; }
.foot { position: relative; }

.notices {
  position: absolute;
  inset: auto 4.3% calc(var(--lookout-height) + 8px);
  padding: 6px 12px;
  border-radius: 14px;
  background: var(--paper);
  box-shadow: 0 6px 20px #04222e55;
}

.records {
  grid-area: records;
  display: grid;
  grid-template: auto minmax(0, 1fr) auto / minmax(0, 1fr);
  gap: 12px;
}

/* Three buttons have room for their words or their icons, but not for both. */
nav :global(svg) { display: none; }

/* Without room for three columns, the map stays put while the panels scroll beside it. */
@media (max-width: 72rem), (max-height: 30rem) {
  main {
    --map-size: min(100svh - var(--lookout-height) - 8px, 100vw - 22rem);

    grid-template:
      "waters masthead" "waters helm" "waters records" "waters guide"
      / var(--map-size) minmax(0, 24rem);
    align-content: start;
    gap: 8px;
    height: auto;
    min-height: 100dvh;
    padding: 8px;
  }

  .masthead { display: flex; align-items: center; justify-content: space-between; }
  h1 { font-size: min(1.35rem, 5.2vw); }
  nav :global(svg) { display: block; }
  nav span { display: none; }
  nav button { min-width: 2.5rem; }
  .waters { position: sticky; top: 0; align-self: start; margin-top: -8px; font-size: 0.8rem; }
}

/* A map this small is too narrow for the forecast, which takes any width that's to spare. */
@media (height < 20.5rem) and (aspect-ratio > 11/10) {
  main { grid-template-columns: min(22rem, 100vw - 22rem) minmax(0, 24rem); }
  .waters > :global(:first-child) { max-width: var(--map-size); margin-inline: auto; }
}

/* On an upright screen, the map and the hand come first and the rest is below them. So they do in a
   window that's too narrow or too short to have a map of 200 pixels beside the panels. */
@media (max-width: 72rem) and (max-aspect-ratio: 11/10),
  (width < calc(22rem + 200px)), (height < calc(4.1rem + 208px)) {
  main {
    grid-template:
      "masthead" "waters" "helm" "records" "guide"
      / minmax(0, max(22rem, 100svh - 22rem));
  }

  .waters { position: relative; margin: -12px -8px 0; }
  .waters :global(.lookout) { margin-inline: 8px; }
  .foot { position: sticky; bottom: 0; }
  .helm { padding: 8px; }
  .helm :global(.hand svg) { max-width: 3.6rem; }
}

/* In such a window, the map fits between the top buttons and the forecast if it can. */
@media (width < calc(22rem + 200px)) and (aspect-ratio > 11/10), (height < calc(4.1rem + 208px)) {
  .waters > :global(:first-child) { max-width: max(200px, 100svh - var(--lookout-height) - 3rem); margin-inline: auto; }
}
