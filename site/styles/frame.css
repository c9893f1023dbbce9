/* The top bar, and the two panes under it. */

.app {
  display: grid;
  grid-template: auto minmax(0, 1fr) / minmax(0, 1fr);
  height: 100dvh;
}

.top-bar {
  display: flex;
  align-items: center;
  gap: 4px;
  padding: 8px 16px;
  border-bottom: 1px solid var(--rule);
  background: var(--paper);
}

.top-bar h1 {
  display: flex;
  align-items: center;
  gap: 10px;
  margin: 0 auto 0 0;
  font-size: 1rem;
  line-height: 1.1;
}

.other-sheets [role="menuitem"] {
  white-space: normal;
  overflow-wrap: anywhere;
}

.desk {
  height: 100%;
  padding: 0 20px;
  overflow: auto;
  background: var(--desk);
}

dialog.help {
  width: min(34rem, 100vw);
  padding: 20px 24px;
}

.help header {
  display: flex;
  align-items: center;
  justify-content: space-between;
}

.help h3 {
  margin: 20px 0 0;
  font-size: 1rem;
}

.help dl {
  display: block;
  margin: 0;
}

.help dl + p {
  margin-top: 12px;
}

.help dt {
  margin-top: 12px;
  color: var(--ink);
}

.help dd {
  margin: 3px 0 0;
  color: var(--pencil);
}
