/* The margin holds the longest number, its dot and a space. The list is bold so that a ch is as wide
   as one of those digits. */
.log {
  margin: 0;
  padding-left: max(1.9rem, (var(--digits) + 1.25) * 1ch);
  overflow-y: auto;
  font-size: 0.8rem;
  font-weight: 700;
  list-style: decimal;
}

.log li { margin: 0 0 8px; }
.log li::marker { color: var(--faded-ink); }
p { margin: 0; font-weight: 400; line-height: 1.35; text-wrap: wrap; }
.setback { color: #9c2a1e; }
.blank { color: var(--faded-ink); font-size: 0.85rem; }
