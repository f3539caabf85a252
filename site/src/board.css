#board {
  border-radius: 16px;
  cursor: crosshair;
  touch-action: pinch-zoom;
  outline-color: #ffffff55;
  outline-offset: -8px;
  -webkit-tap-highlight-color: transparent;
}

.held { filter: drop-shadow(0 4px 5px #04222e99); }
.held .tile { fill-opacity: 0.85; stroke: white; stroke-width: 2.5; }
.held.harmful .tile { stroke: #ff5a47; stroke-width: 4; }
