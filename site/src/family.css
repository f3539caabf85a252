.family { flex: 1; min-height: 4rem; max-height: 70dvh; margin-inline: -6px; font-size: 0.85rem; }
.family :global(.portrait) { width: 1.5rem; }

/* This takes back part of each indent, to leave room for the deepest names. */
.family :global(.tree-row) { margin-inline-start: calc(var(--depth) * -0.45rem); }

/* A name that's still too long takes two lines, which just fit in a row. */
.family :global(.portrait + span) { white-space: normal; line-height: 1; overflow: visible; }

.details {
  display: flex;
  align-items: start;
  gap: 8px;
  padding: 8px;
  border-radius: var(--radius);
  background: var(--paper-shade);
  font-size: 0.8rem;
  line-height: 1.35;
}

.details :global(.portrait) { width: 2.75rem; }
.details div { flex: 1; }
.details button { margin: -6px -6px 0 -8px; }
.details p { margin: 0; }
