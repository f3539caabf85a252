.plants { stroke-linecap: round; stroke-linejoin: round; stroke-width: 1.5; }
.on-land .plants { fill: var(--plant); stroke: var(--plant); }
.on-water .plants { fill: none; stroke: #ffffff55; }
.depth-0 .arrival { opacity: 0.55; }

.arrival { animation: arrive 500ms cubic-bezier(0.3, 1.7, 0.5, 1) backwards; }

@keyframes arrive {
  from { scale: 0; }
}

text {
  font: 700 17px var(--font-heading);
  text-anchor: middle;
  paint-order: stroke;
  stroke: var(--ground);
  stroke-width: 3;
  stroke-linejoin: round;
}

.on-land text { fill: #1c2b22; }
.on-water text { fill: white; font-style: italic; }
.depth-2 text { fill: #06303a; }
.depth-0 text { fill: #ffffffaa; stroke: none; letter-spacing: 0.4em; }
