.log { margin: 0; padding-left: 1.9rem; overflow-y: auto; font-size: 0.8rem; list-style: decimal; }
.log li { margin: 0 0 8px; }
.log li::marker { color: var(--faded-ink); font-weight: 700; }
p { margin: 0; line-height: 1.35; text-wrap: wrap; }
.setback { color: #9c2a1e; }
.blank { color: var(--faded-ink); font-size: 0.85rem; }
