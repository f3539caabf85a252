.family { flex: 1; min-height: 4rem; max-height: 70dvh; margin-inline: -6px; font-size: 0.85rem; }
.family :global(.portrait) { width: 1.5rem; }

/* A deep tree takes back part of each 1rem indent, to leave room for its deepest names. */
.family :global(.tree-row) {
  --step: clamp(0.55rem, 4rem / var(--deepest), 1rem);
  --taken-back: calc(var(--depth) * (1rem - var(--step)));

  position: relative;
  margin-inline-start: calc(-1 * var(--taken-back));
}

.headings {
  display: flex;
  justify-content: space-between;
  margin: -4px 0 -6px;
  padding-inline: 2px;
  border-bottom: 1px solid var(--paper-shade);
  color: var(--faded-ink);
  font-size: 0.75rem;
  font-weight: 600;
}

/* Each line runs below the middle of its parent's arrow. */
.line {
  position: absolute;
  inset-block: 0;
  inset-inline-start: calc(var(--taken-back) + var(--level) * var(--step) + 0.875rem - 1px);
  border: 0 solid #a39470;
  border-inline-start-width: 2px;
  pointer-events: none;
}

.stem { top: calc(50% + 0.25rem); }

.elbow {
  bottom: calc(50% - 1px);
  width: calc(var(--step) - 0.2rem);
  border-bottom-width: 2px;
  border-end-start-radius: 4px;
}

.to-leaf { width: calc(var(--step) + 0.75rem + 1px); }

/* A name that's still too long takes two lines, which just fit in a row. */
.family :global(.portrait + span) { white-space: normal; line-height: 1; overflow: visible; }

.details {
  display: flex;
  align-items: start;
  gap: 8px;
  padding: 8px;
  border-radius: var(--radius);
  background: var(--paper-shade);
  font-size: 0.8rem;
  line-height: 1.35;
}

.details :global(.portrait) { width: 2.75rem; }
.details div { flex: 1; }
.details button { margin: -6px -6px 0 -8px; }
.details p { margin: 0; }
