.family { flex: 1; min-height: 4rem; max-height: 70dvh; margin-inline: -6px; font-size: 0.85rem; }
.family :global(.portrait) { width: 1.5rem; }

.details {
  display: flex;
  align-items: start;
  gap: 8px;
  padding: 8px;
  border-radius: var(--radius);
  background: var(--paper-shade);
  font-size: 0.8rem;
  line-height: 1.35;
}

.details :global(.portrait) { width: 2.75rem; }
.details div { flex: 1; }
.details p { margin: 0; }
