.chart {
  display: block;
  width: 100%;
  user-select: none;
}

.shore path {
  fill: none;
  stroke-linejoin: round;
}

.shore .ground { fill: var(--ground); }
.shallows { stroke: #ffffff17; stroke-width: 30; }
.surf { stroke: #ffffff30; stroke-width: 13; }
.beach { stroke: var(--beach); stroke-width: 4.5; }

.graticule { fill: none; stroke: #ffffff14; }
