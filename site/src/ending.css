.ending { display: grid; justify-items: center; gap: 12px; text-align: center; }
.ending > * { margin: 0; }
.ending > :global(.portrait) { width: 7.5rem; }
h2 { outline: none; }
#pedigree { font: 1.1rem/1.35 var(--font-heading); }
strong { display: block; font: 700 2rem var(--font-heading); }
.row { justify-content: center; }

ul { display: flex; flex-wrap: wrap; justify-content: center; gap: 6px; padding: 0; }

li {
  display: flex;
  align-items: center;
  gap: 6px;
  margin: 0;
  padding-right: 10px;
  border-radius: 1rem;
  background: var(--paper-shade);
  font-size: 0.8rem;
}

li :global(.portrait) { width: 1.9rem; }
