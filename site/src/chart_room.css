.room { width: 68rem; max-width: calc(100vw - 1rem); padding: clamp(10px, 2.5vw, 20px); }
header { display: flex; align-items: center; gap: 12px; margin-bottom: 10px; }
header small { color: var(--faded-ink); }
h2, h3, p { margin: 0; }
h2, ol { outline: none; }

ol {
  display: grid;
  grid-template-columns: repeat(auto-fill, minmax(min(100%, 19rem), 1fr));
  gap: 10px;
  margin: 0;
  padding: 0;
}

.kept {
  display: grid;
  grid-template: auto 1fr / 8.5rem minmax(0, 1fr);
  gap: 8px 12px;
  margin: 0;
  padding: 8px;
  border-radius: 14px;
  background: #fffdf6;
  box-shadow: 0 0 0 1px var(--paper-shade);
}

.facts { align-self: center; font-size: 0.85rem; line-height: 1.5; }
h3 { font: 700 1.1rem/1.3 var(--font-heading); overflow-wrap: anywhere; }
.choices { grid-column: 1 / -1; display: flex; flex-wrap: wrap; align-content: start; gap: 4px; }
.choices button { flex: auto; padding-inline: 4px; font-size: 0.75rem; }
