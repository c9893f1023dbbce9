/* The elevation of the beam. The margins are the same for every drawing, so that they line up. */

.drawing {
  padding: 0 var(--margin, 48px);
  overflow: hidden;
}

.sketch {
  display: block;
  width: 100%;
  height: 176px;
  overflow: visible;
  user-select: none;
}

.sketch text {
  fill: var(--ink);
  font-size: 12px;
  text-anchor: middle;
}

.beam,
.support path {
  fill: var(--concrete);
  stroke: var(--ink);
  stroke-width: 1.2;
  stroke-linejoin: round;
}

.support .spring,
.support .ground {
  fill: none;
}

.hinge,
.support .roller,
.support .pin {
  fill: var(--paper);
  stroke: var(--ink);
  stroke-width: 1.2;
}

.dimension,
.grid-mark {
  fill: var(--paper);
  stroke: var(--pencil);
  stroke-width: 0.8;
}

.sketch .joint-name {
  font-size: 11px;
  font-weight: 600;
}

.sketch .span-length {
  fill: var(--pencil);
}

.movement {
  stroke: var(--fault);
  stroke-width: 3;
  stroke-dasharray: 8 6;
  stroke-linecap: round;
}
