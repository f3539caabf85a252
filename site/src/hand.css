.hand, .tools {
  display: grid;
  grid-auto-flow: column;
  grid-auto-columns: minmax(0, 1fr);
  gap: 6px;
}

.hand button {
  display: grid;
  justify-items: center;
  justify-content: stretch;
  gap: 0;
  padding: 4px 3px;
  border: 2px solid transparent;
  border-radius: var(--radius);
  background: var(--paper-shade);
  font-size: 0.75rem;
  transition: translate 120ms;
}

.hand button:hover { border-color: #17667d55; }

.hand button[aria-pressed="true"] {
  border-color: var(--sea);
  background: white;
  font-weight: 600;
  translate: 0 -3px;
  box-shadow: 0 4px 10px #22343c30;
}

.hand svg { width: 100%; max-width: clamp(3rem, 18svh - 4.25rem, 4.5rem); }
.tile { stroke: white; stroke-width: 0.9; }

.tools button {
  flex-direction: column;
  gap: 2px;
  height: auto;
  padding: 6px 0;
  font-size: 0.75rem;
}
