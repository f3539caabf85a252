@import "stet/look";

@palette { color: #17667d; gray: warm }

:root {
  --sea: #1b6580;
  --paper: #fbf4e2;
  --paper-shade: #efe5cb;
  --ink: #22343c;
  --faded-ink: #5d6560;
  --font-heading: "Iowan Old Style", "Palatino Linotype", Palatino, Georgia, serif;
  --radius: 10px;
}

h2 { font-family: var(--font-heading); }
body { background: var(--sea); }

/* Each level has its own colors. Lakes are ever darker blues, and land is anything but blue. */
.depth-0 { --ground: var(--sea); --beach: #f3e3b0; }
.depth-1 { --ground: #74b05c; --beach: #f3e3b0; --plant: #3f8048; }
.depth-2 { --ground: #2bb8dc; --beach: #f3e3b0; }
.depth-3 { --ground: #d3c04c; --beach: #fff3c9; --plant: #9a8f25; }
.depth-4 { --ground: #268ee0; --beach: #fff3c9; }
.depth-5 { --ground: #ec8f4d; --beach: #ffe6c7; --plant: #bf5530; }
.depth-6 { --ground: #1a63d8; --beach: #ffe6c7; }
.depth-7 { --ground: #ee7fae; --beach: #ffe3f1; --plant: #b9488a; }
.depth-8 { --ground: #0b43a0; --beach: #ffe3f1; }
.depth-9 { --ground: #b38d70; --beach: #fffaf0; --plant: #7d5638; }
.depth-10 { --ground: #032a58; --beach: #f0fffa; }
.depth-11 { --ground: #ffd23f; --beach: #ffffff; --plant: #e09a16; }

.tile-land { fill: #6aad4b; }
.tile-water { fill: #4bb8e8; }

.portrait {
  display: block;
  flex: none;
  height: auto;
  aspect-ratio: 1;
  border-radius: 50%;
  background: var(--ground);
}

.panel > h2 {
  display: flex;
  align-items: baseline;
  justify-content: space-between;
  margin: 0;
  font-size: 1.25rem;
}

.panel > h2 small { color: var(--faded-ink); font: 0.75rem var(--font-sans); }

dialog { background: var(--paper); color: var(--ink); }
dialog h2 { font-size: 1.6rem; }
:is(.panel, dialog) button:not(.plain, .primary, .danger) { background: var(--paper-shade); }
:is(.panel, dialog) button:not(.plain, .primary, .danger, :disabled):hover { background: #e4d6b0; }

@media (prefers-reduced-motion: reduce) {
  * { animation: none !important; transition: none !important; }
}
