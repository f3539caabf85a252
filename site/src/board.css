#board {
  border-radius: 16px;
  cursor: crosshair;
  touch-action: pinch-zoom;
  outline-color: #ffffff55;
  outline-offset: -8px;
  -webkit-tap-highlight-color: transparent;
}

.promised, .threatened { fill-rule: evenodd; stroke-width: 3; stroke-dasharray: 8 6; }
.promised { fill: #fff3b855; stroke: white; }

/* Most of the red is on the shore, since a stronger wash would make water look like land. */
.threatened { fill: #ff3b241c; stroke: #f0200c; stroke-width: 7; stroke-dasharray: 14 5; }

.held { filter: drop-shadow(0 4px 5px #04222e99); }
.held .tile { fill-opacity: 0.85; stroke: white; stroke-width: 2.5; }
.held.harmful .tile { stroke: #ff5a47; stroke-width: 4; }
