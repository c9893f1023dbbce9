/* The three diagrams, and the buttons on their peaks. */

.diagram {
  container-type: inline-size;
  margin: 0;
  padding-top: 3px;
  border-top: 1px solid var(--rule);
}

.diagram.shear { --hue: light-dark(#0b7a75, #4fd1c5); }
.diagram.moment { --hue: light-dark(#b4451a, #ff9d6e); }
.diagram.deflection { --hue: light-dark(#5546b8, #aea4ff); }

.diagram figcaption {
  display: flex;
  flex-wrap: wrap;
  align-items: baseline;
  gap: 0 8px;
  margin: 0;
  font-size: 0.85rem;
}

.diagram figcaption b {
  color: var(--hue);
}

.plot {
  position: relative;
  height: 74px;
  margin: 26px var(--margin, 48px);
}

.moment .plot { height: 108px; }
.deflection .plot { height: 52px; }

.plot svg {
  display: block;
  width: 100%;
  height: 100%;
  overflow: visible;
}

.plot svg * {
  vector-effect: non-scaling-stroke;
  stroke-linejoin: round;
}

.grid-line {
  stroke: var(--rule);
}

.axis {
  stroke: var(--ink);
}

.envelope {
  fill: color-mix(in srgb, var(--hue) 12%, transparent);
  stroke: color-mix(in srgb, var(--hue) 45%, transparent);
}

.curve {
  fill: color-mix(in srgb, var(--hue) 16%, transparent);
  stroke: var(--hue);
  stroke-width: 2;
}

/* The button is the dot on the peak, and its label hangs above or below it. */
.peak {
  position: absolute;
  width: 20px;
  height: 20px;
  min-height: 0;
  padding: 0;
  border-radius: 50%;
  background: radial-gradient(circle, var(--dot, var(--paper)) 2.5px, var(--hue) 3px 4.5px, transparent 5px);
  translate: -50% -50%;
  cursor: pointer;
}

.peak span {
  position: absolute;
  bottom: 16px;
  left: 50%;
  padding: 0 6px;
  border: 1px solid color-mix(in srgb, var(--hue) 35%, transparent);
  border-radius: 9px;
  background: var(--paper);
  color: var(--hue);
  font-size: 12px;
  font-weight: 600;
  line-height: 16px;
  white-space: nowrap;
  translate: -50%;
}

.peak.below span {
  top: 16px;
  bottom: auto;
}

.peak.room-nowhere span {
  display: none;
}

@container (width < 620px) {
  .peak.room-wide span {
    display: none;
  }
}

.plot .peak:is(:hover, :focus-visible, [aria-pressed="true"]) {
  --dot: var(--hue);
  z-index: 1;
}

.plot .peak:is(:hover, :focus-visible, [aria-pressed="true"]) span {
  display: block;
  border-color: var(--hue);
}

.peak[aria-pressed="true"] span {
  background: var(--hue);
  color: var(--paper);
}

.readout {
  margin-left: auto;
  color: var(--pencil);
}

.cursor {
  stroke: var(--pencil);
  stroke-dasharray: 3 3;
}

.key {
  margin: 0;
  padding: 4px 0;
  border-top: 1px solid var(--rule);
  color: var(--pencil);
  font-size: 0.8rem;
}

.key.controls {
  flex-wrap: nowrap;
  min-height: 0;
}

.key label {
  flex: none;
}

.key + .diagram {
  padding-top: 0;
  border-top: 0;
}
