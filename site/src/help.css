.help { width: 36rem; }
h2 { outline: none; }
.stack { --gap: 12px; }
h3, p { margin: 0; }
h3 { font: 700 1.2rem var(--font-heading); }

.help :global(.shortcuts) {
  display: grid;
  grid-template-columns: repeat(auto-fit, minmax(14rem, 1fr));
  column-gap: 1.5rem;
}

.examples { display: grid; grid-template-columns: repeat(3, 1fr); gap: 10px; }
figure { margin: 0; }
svg { display: block; width: 100%; max-height: 8rem; border-radius: var(--radius); background: var(--sea); }
figcaption { margin-top: 4px; color: var(--faded-ink); font-size: 0.78rem; line-height: 1.3; }
