/* The sections under the diagrams, and the verdicts on the designer's figures. */

.sheet section {
  padding: 14px 0 18px;
  border-top: 1px solid var(--rule);
}

.sheet section h3 {
  margin: 0;
  font-size: 1rem;
}

.sheet section > p {
  margin: 2px 0 10px;
  color: var(--pencil);
  font-size: 0.85rem;
}

.verdict {
  display: inline-flex;
  align-items: center;
  gap: 4px;
  padding: 1px 9px;
  border-radius: 999px;
  background: color-mix(in srgb, currentColor 11%, transparent);
  font-weight: 600;
  white-space: nowrap;
}

.verdict.agrees { color: light-dark(#17693a, #6fd69a); }
.verdict.more_onerous { color: light-dark(#855400, #f0c05a); }
.verdict:is(.less_onerous, .unchecked) { color: var(--fault); }

.verdict svg {
  flex: none;
  width: 1.05em;
  height: 1.05em;
}

.summary {
  width: auto;
  max-width: 100%;
  padding: 5px 14px;
  white-space: normal;
}

.sheet section header {
  display: flex;
  flex-wrap: wrap;
  align-items: center;
  gap: 8px;
  margin-bottom: 4px;
}

.sheet section header h3 {
  margin-right: auto;
}

.sheet table {
  font-size: 0.84rem;
}

.sheet td button {
  white-space: nowrap;
}

.sheet :is(td, th) {
  height: auto;
  padding-block: 4px;
}

:is(.has-lane, .shares) .phrase {
  display: inline-block;
}

#checks.has-lane .wrap {
  min-width: 5.5rem;
}

#checks.has-lane thead th:last-child {
  width: 34%;
}

/* A total's shares run on below it, and it stays level with the designer's figure. */
.shares {
  color: var(--pencil);
  white-space: normal;
}

.shares .phrase {
  white-space: nowrap;
}

#checks tr:has(.shares) > * {
  vertical-align: top;
}

#checks.has-lane:has(.shares) thead th:is(:nth-child(3), :last-child) {
  width: 24%;
}

/* A lane load's lengths are too long for a column, so they get a line under the rest of their row. */
#extremes.has-lane table {
  display: grid;
  grid-template-columns: repeat(4, minmax(max-content, auto)) auto auto;
  min-width: min-content;
}

#extremes.has-lane :is(thead, tbody, tr) {
  display: grid;
  grid-column: 1 / -1;
  grid-template-columns: subgrid;
}

#extremes.has-lane tr {
  border-bottom: 1px solid var(--rule);
  break-inside: avoid;
}

#extremes.has-lane :is(td, th) {
  border: 0;
  box-shadow: none;
}

#extremes.has-lane tr > :last-child {
  grid-column: 1 / -1;
  contain: inline-size;
  max-width: calc(100vw - 20px);
  padding-top: 0;
  color: var(--pencil);
}

.sheet section > .tolerance {
  margin: 10px 0 0;
}

#basis ul {
  margin: 4px 0 0;
  padding-left: 1.1em;
  color: var(--pencil);
  font-size: 0.85rem;
}
