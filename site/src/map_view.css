.map {
  display: block;
  width: 100%;
  user-select: none;
}

.shore path {
  fill: none;
  stroke-linejoin: round;
}

.shore .ground { fill: var(--ground); transition: fill 700ms; animation: flood 500ms; }
.shallows { stroke: #ffffff17; stroke-width: 30; }
.surf { stroke: #ffffff30; stroke-width: 13; }
.beach { stroke: var(--beach); stroke-width: 4.5; }

@keyframes flood {
  from { fill: white; }
}

.small-map { display: block; width: 100%; border-radius: var(--radius); background: var(--sea); }
.small-map path { fill: var(--ground); stroke: var(--beach); stroke-width: 3; }

.graticule { fill: none; stroke: #ffffff1f; }

.picked { fill: #ffffff38; fill-rule: evenodd; stroke: white; stroke-width: 6; }

.signpost { fill: var(--paper); filter: drop-shadow(0 3px 4px #04222e88); }
.signpost text { fill: var(--ink); font: 700 21px var(--font-heading); text-anchor: middle; }
