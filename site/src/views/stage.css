.stage { position: relative; flex: 1; min-height: 9rem; max-height: 100vw; overflow: hidden; user-select: none }

canvas { position: absolute; inset: 0; width: 100%; height: 100% }
.aiming { cursor: grab; touch-action: none }
.armed { cursor: grabbing }
