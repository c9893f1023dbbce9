/* The sheet of paper, its title block and its notices. */

.sheet {
  max-width: 1180px;
  margin: 12px auto;
  padding: 0 24px 24px;
  border: 1px solid var(--rule);
  background: var(--paper);
  color: var(--ink);
  box-shadow: 0 1px 3px #0002;
  font-variant-numeric: tabular-nums;
  transition: opacity 150ms;
}

/* Results that are about to be replaced fade, unless the wait is too short to notice. */
.sheet[aria-busy="true"] {
  opacity: 0.45;
  transition-delay: 400ms;
}

.title-block {
  display: flex;
  flex-wrap: wrap;
  align-items: center;
  justify-content: space-between;
  gap: 8px 16px;
  padding: 10px 0 8px;
  border-bottom: 2px solid var(--ink);
}

.title-block p {
  margin: 0;
  color: var(--pencil);
  font-size: 0.7rem;
  font-weight: 600;
  letter-spacing: 0.1em;
  text-transform: uppercase;
}

.title-block h2 {
  margin: 0;
  font-size: 1.3rem;
  overflow-wrap: anywhere;
}

.notice {
  display: grid;
  grid-template-columns: auto minmax(0, 1fr);
  gap: 12px;
  margin: 16px 0;
  padding: 14px 16px;
  border-left: 3px solid var(--fault);
  background: color-mix(in srgb, var(--fault) 7%, transparent);
  overflow-wrap: anywhere;
}

.notice > svg {
  margin-top: 2px;
  color: var(--fault);
}

.notice h3 {
  margin: 0;
  font-size: 1rem;
}

.notice p,
.notice li {
  margin: 6px 0 0;
}

.mistakes {
  margin: 0;
  padding: 0;
  list-style: none;
}
