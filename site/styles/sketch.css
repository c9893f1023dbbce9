/* The elevation of the beam. The margins are the same for every drawing, so that they line up. */

.drawing {
  container-type: inline-size;
  padding: 6px var(--margin, 48px) 0;
  overflow: hidden;
}

.sketch {
  display: block;
  width: 100%;
  height: 172px;
  overflow: visible;
  user-select: none;
}

/* --room is a label's share of the width. It shrinks as that runs out, and goes before it would overlap. */
.sketch text {
  --width: calc(var(--room, 100) * 1cqw);
  fill: var(--ink);
  font-size: clamp(0px, min(var(--width) / 4.6, (var(--width) - 38px) * 100), 12px);
  text-anchor: middle;
}

.beam,
.support path {
  fill: var(--concrete);
  stroke: var(--ink);
  stroke-width: 1.2;
  stroke-linejoin: round;
}

.support .spring,
.support .ground {
  fill: none;
}

.hinge,
.support .roller,
.support .pin {
  fill: var(--paper);
  stroke: var(--ink);
  stroke-width: 1.2;
}

.dimension,
.grid-mark {
  fill: var(--paper);
  stroke: var(--pencil);
  stroke-width: 0.8;
}

.sketch .joint-name {
  font-size: 11px;
  font-weight: 600;
}

.sketch .span-length {
  fill: var(--pencil);
}

.movement {
  stroke: var(--fault);
  stroke-width: 3;
  stroke-dasharray: 8 6;
  stroke-linecap: round;
}

.road {
  stroke: var(--concrete);
  stroke-dasharray: 4 3;
}

/* A halo keeps a label legible where it crosses something else. */
.sketch :is(.strip, .point-load, .settlement, .reaction) text {
  paint-order: stroke;
  fill: var(--load);
  stroke: var(--paper);
  stroke-width: 3;
  font-weight: 600;
}

.strip rect,
.hatch,
.point-load path {
  stroke: var(--load);
  stroke-width: 0.8;
}

.hatch,
.point-load path {
  fill: none;
}

.point-load path {
  stroke-width: 2;
}

.has-lane .drawing {
  padding-top: 32px;
}

.lane rect,
.lane path {
  stroke: var(--lane);
}

.lane path {
  fill: none;
}

.sketch .lane text {
  fill: var(--lane);
  font-weight: 600;
  text-anchor: start;
}

.sketch .lane .on-right {
  text-anchor: end;
}

/* A reaction can be long, and can be at an end. --inset is its share of the width from the nearer one. */
.sketch .reaction text {
  --width: min(var(--room) * 1cqw, 2 * (var(--inset) * 1cqw + var(--margin, 48px)));
  --size: calc(var(--width) / (0.7 * var(--characters)));
  font-size: clamp(0px, min(var(--size), (var(--size) - 8px) * 500), 12px);
}

.sketch .reaction.uplift text {
  fill: var(--fault);
}

.reactions {
  display: grid;
  grid-template-columns: auto minmax(0, 1fr);
  gap: 12px;
  padding-top: 2px;
  color: var(--pencil);
  font-size: 12px;
  line-height: 18px;
}

.reactions ul {
  display: flex;
  flex-wrap: wrap;
  gap: 0 6px;
  margin: 0;
  padding: 0;
  list-style: none;
}

/* Most figures fit this width, so they stay still as a vehicle drives. */
.reactions li {
  min-width: 5.2em;
  margin: 0;
  color: var(--ink);
  overflow-wrap: anywhere;
}

.reactions b {
  color: var(--load);
}

.reactions .holds-down b {
  color: var(--fault);
}

.lorry .body {
  fill: light-dark(#eda417, #f2b63d);
}

.lorry .wheel {
  fill: var(--ink);
}

.lorry .wheel.off {
  opacity: 0.35;
}

.lorry .gap {
  fill: var(--paper);
}

.controls {
  display: flex;
  flex-wrap: wrap;
  align-items: center;
  gap: 4px 8px;
  min-height: 46px;
  padding-bottom: 6px;
}

.controls p {
  display: grid;
  margin: 0 auto 0 0;
  line-height: 1.3;
}

.controls small {
  color: var(--pencil);
}

.controls label {
  display: flex;
  align-items: center;
  gap: 6px;
  color: var(--pencil);
  font-size: 0.85rem;
  font-weight: 400;
}

.controls input {
  width: 6.2rem;
  min-height: 28px;
  padding-block: 0;
}

.controls .drive {
  min-width: 7.6rem;
}

/* The lengths can be long, so the words get a row to themselves, and the controls stay still. */
.has-lane .controls p {
  width: 100%;
  overflow-wrap: anywhere;
}

.controls .lengths {
  flex: 1 1 16rem;
  white-space: nowrap;
}

.controls .lengths input {
  flex: 1;
  min-width: 0;
  text-overflow: ellipsis;
}

#refusal {
  order: 1;
  color: var(--fault);
  font-size: 0.85rem;
}

.drivable .sketch {
  cursor: ew-resize;
  touch-action: pan-y;
}

/* With room for it, the sketch stays in view, so a click far down the sheet is seen to move the vehicle. */
@media screen and (min-height: 780px) and (min-width: 860px) {
  .elevation {
    position: sticky;
    top: 0;
    z-index: 5;
    background: var(--paper);
    box-shadow: 0 1px var(--rule);
  }

  /* What's scrolled to has to clear the list of reactions too, which can run to several rows. */
  .sheet { --reactions-height: 40px; }
  .sheet:has(.reactions li:nth-child(7)) { --reactions-height: 170px; }

  .sheet section,
  .sheet section button,
  .peak {
    scroll-margin-top: calc(240px + var(--reactions-height));
  }

  .sheet:has(.elevation.has-lane) :is(section, section button, .peak) {
    scroll-margin-top: calc(340px + var(--reactions-height));
  }
}
