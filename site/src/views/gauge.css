.gauge {
  position: absolute;
  inset: 0.8em 0.8em auto auto;
  width: 15em;
  padding: 0.6em 0.85em;
  border-radius: 10px;
  background: #140c0a99;
  font-size: clamp(0.66rem, 1.6vw, 0.85rem);
  font-variant-numeric: tabular-nums;
  pointer-events: none;
}

p { display: flex; align-items: center; gap: 0.4em; margin: 0 0 0.3em }
.trend { margin-left: auto; color: #ffb48a }
.trend-steady { color: var(--good) }

svg[role="img"] { display: block; width: 100%; overflow: visible }
rect { fill: #ffffff1c }
text { fill: var(--faded); font-size: 10px; text-anchor: middle }
line { stroke: var(--faded); stroke-dasharray: 2 3 }
polyline { fill: none; stroke: var(--paper); stroke-width: 2 }
circle { fill: var(--paper) }

@media (max-height: 520px) {
  .gauge { font-size: 0.62rem }
}
