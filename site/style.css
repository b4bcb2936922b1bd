@import "stet/look";

@palette { color: #f0b44c; gray: warm }

.game {
  position: fixed;
  inset: 0;
  display: grid;
  grid-template: minmax(0, 1fr) auto / minmax(0, 1fr);
}

.game > header, .game > canvas { grid-area: 1 / 1 }
.game > header { z-index: 1; align-self: start; padding: 1rem 1.5rem }
.game > canvas { width: 100%; height: 100% }
.game > canvas { touch-action: none; user-select: none }
canvas.loose { cursor: grab }
canvas.pointing:not(.loose) { cursor: pointer }
canvas.held { cursor: grabbing }
