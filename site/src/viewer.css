#banner {
  margin: 0;
  padding: 5px 8px;
  border-radius: var(--radius);
  outline: none;
  background: #ffdf80;
  font-size: 0.8rem;
  font-weight: 700;
  line-height: 1.25;
  text-align: center;
}

.stepper { display: grid; grid-template-columns: repeat(4, minmax(0, 1fr)); gap: 6px; }
.stepper button { padding: 0; touch-action: manipulation; }
.jump { grid-column: 1 / -1; display: flex; align-items: center; gap: 8px; }
.jump > input { flex: 1; width: 0; }
label { display: flex; align-items: center; gap: 4px; font-size: 0.8rem; white-space: nowrap; }
label input { width: 3.25rem; padding-inline: 2px; text-align: center; }

.exits { display: flex; flex-wrap: wrap; gap: 6px; }
.exits button { flex: auto; padding-inline: 6px; font-size: 0.75rem; }

.census { display: flex; flex-wrap: wrap; gap: 5px; margin: 0; padding: 0; overflow-y: auto; }

li {
  display: flex;
  align-items: center;
  gap: 5px;
  margin: 0;
  padding-right: 8px;
  border-radius: 1rem;
  background: var(--paper-shade);
  font-size: 0.75rem;
}

li :global(.portrait) { width: 1.6rem; }
