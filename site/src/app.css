/* The page's frame, and where its parts go. A window gets just one of three layouts:

     Is it over 72rem wide and over 30rem high?             Then it has three columns.
     Is it wider than 11:10, with room for a 200px map?     Then it has two.
     Otherwise it has one.

   A media query can't read a variable, so its numbers are written out. Keep each in step with
   what it's made of, and with the sizes in layouts.tests.

     72rem                  --beside-map in three columns, and as much again for the map. A query in
                            guide.css has this number too.
     30rem                  Any lower, three columns would squeeze Turn and Flip under the guide. At
                            this height status.css also makes --lookout-height 4.1rem.
     22rem + 200px          --beside-map in two columns, and the smallest map.
     4.1rem + 8px + 200px   That --lookout-height, the page's padding, and the smallest map.
     20.5rem                The same, with a map of about 16rem. That's as narrow as the forecast
                            below it can be. */

main {
  display: grid;
  justify-content: center;
  background: radial-gradient(circle, #22758f, var(--sea) 45%, #124a62);
  color: var(--ink);
}

.masthead { grid-area: masthead; gap: 8px; color: var(--paper); }
h1 { margin: 0; line-height: 1.1; text-align: center; color: inherit; }
h1 em { color: #ffdf80; font-weight: 400; }
nav { display: flex; gap: 6px; }
nav button { flex: auto; padding-inline: 4px; background: #ffffff1c; color: inherit; font-size: 0.8rem; }
nav button:hover { background: #ffffff33; }

.panel {
  display: flex;
  flex-direction: column;
  gap: 10px;
  min-height: 0;
  padding: 12px;
  border-radius: 14px;
  background: var(--paper);
  box-shadow: 0 6px 20px #04222e55;
}

.helm { grid-area: helm; }
.logbook { height: max(26dvh, 8rem); }
.guide { grid-area: guide; overflow-y: auto; }

/* The map's rim is one square of its 23. */
.waters { --rim: 4.3%; grid-area: waters; }

.notices {
  position: absolute;
  inset: auto var(--rim) calc(var(--lookout-height) + 8px);
  padding: 6px 12px;
  border-radius: 14px;
  background: var(--paper);
  box-shadow: 0 6px 20px #04222e55;
}

.records {
  grid-area: records;
  display: grid;
  grid-template: auto minmax(0, 1fr) auto / minmax(0, 1fr);
  gap: 12px;
}

/* THREE COLUMNS fill the window, with the map in the middle. Messages are over the log. */
@media not ((width <= 72rem) or (height <= 30rem)) {
  main {
    /* The side columns at their narrowest, and the padding. */
    --beside-map: calc(16rem + 18rem + 2 * 1rem);
    --map-size: min(100dvh - var(--lookout-height) - 1rem, 100vw - var(--beside-map));

    grid-template:
      "masthead waters records" auto
      "helm     waters records" auto
      "guide    waters records" minmax(0, 1fr)
      / minmax(16rem, 19rem) var(--map-size) minmax(18rem, 22rem);
    row-gap: 12px;
    height: 100dvh;
    padding: 1rem;
  }

  /* The three buttons have room for their words or their icons, but not for both. */
  .masthead { display: grid; }
  h1 { font-size: 1.6rem; }
  nav :global(svg) { display: none; }

  .waters { position: relative; align-self: center; margin-top: -1rem; }
  .waters :global(.lookout) { margin-inline: var(--rim); }
  .foot { position: relative; }
  :global(.toasts) { max-width: 18rem; }
}

/* With fewer columns the page scrolls, and the title shares a row with the buttons' icons. */
@media (width <= 72rem) or (height <= 30rem) {
  main { align-content: start; gap: 8px; min-height: 100dvh; padding: 8px; }
  .masthead { display: flex; align-items: center; justify-content: space-between; }
  h1 { font-size: min(1.35rem, 5.2vw); }
  nav :global(svg) { display: block; }
  nav span { display: none; }
  nav button { min-width: 2.5rem; }
  .waters { align-self: start; font-size: 0.8rem; }

  /* The list of toasts sets its own height inline, so each layout needs !important to limit that. */
  :global(.toasts) { padding: 8px; overflow-y: auto; }

  /* In TWO COLUMNS, the map stays put while the panels scroll beside it. Messages are over the map. */
  @media (aspect-ratio > 11/10) and (width >= calc(22rem + 200px)) and (height >= calc(4.1rem + 8px + 200px)) {
    main {
      /* The panels at their narrowest, with the gap and the padding. */
      --beside-map: 22rem;
      --map-size: min(100svh - var(--lookout-height) - 8px, 100vw - var(--beside-map));
      --map-column: var(--map-size);

      grid-template:
        "waters masthead" "waters helm" "waters records" "waters guide"
        / var(--map-column) minmax(0, 24rem);
    }

    .waters { position: sticky; top: 0; margin-top: -8px; }
    .waters :global(.lookout) { margin-inline: var(--rim); }
    .foot { position: relative; }

    :global(.toasts) {
      --toasts-inset: 0 auto auto 0;

      max-width: var(--map-size);
      max-height: var(--map-size) !important;
    }

    /* A map this small is too narrow for the forecast, which takes any width that's to spare. */
    @media (height < 20.5rem) {
      main {
        --widest-forecast: 22rem;
        --map-column: min(var(--widest-forecast), 100vw - var(--beside-map));
      }

      .waters > :global(:first-child) { max-width: var(--map-size); margin-inline: auto; }
    }
  }

  /* In ONE COLUMN, the map and the hand come first, and the forecast stays at the foot of the window.
     The map scrolls away, so messages.stet finds a gap for the messages. */
  @media (aspect-ratio <= 11/10) or (width < calc(22rem + 200px)) or (height < calc(4.1rem + 8px + 200px)) {
    main {
      /* The height of the title, the forecast and the hand, which the map leaves on the screen. */
      --around-map: 22rem;
      --narrowest-column: 22rem;

      grid-template:
        "masthead" "waters" "helm" "records" "guide"
        / minmax(0, max(var(--narrowest-column), 100svh - var(--around-map)));
    }

    .waters { position: relative; margin: -12px -8px 0; }
    .waters :global(.lookout) { margin-inline: 8px; }
    .foot { position: sticky; bottom: 0; }
    .helm { padding: 8px; }
    .helm :global(.hand svg) { max-width: 3.6rem; }

    :global(.toasts) {
      --toasts-inset: var(--gap-top) 0 auto auto;

      max-width: 100vw;
      max-height: var(--gap-height) !important;
    }

    /* Unless the window is tall and upright, the map fits between the title and the forecast if it can. */
    @media (aspect-ratio > 11/10) or (height < calc(4.1rem + 8px + 200px)) {
      .waters > :global(:first-child) {
        --title-height: 3rem;

        max-width: max(200px, 100svh - var(--lookout-height) - var(--title-height));
        margin-inline: auto;
      }
    }
  }
}
