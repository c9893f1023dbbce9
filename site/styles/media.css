/* Narrow screens and paper. The panes set their sizes inline, so those take !important. */

.sides,
.as-typed {
  display: none;
}

@media screen and (max-width: 859px) {
  .app {
    --margin: 24px;
    grid-template-rows: auto auto minmax(0, 1fr);
  }

  .top-bar {
    gap: 0;
    padding: 6px 8px;
  }

  .top-bar h1 {
    gap: 8px;
    font-size: 0.85rem;
  }

  .top-bar > button {
    padding-inline: 9px;
  }

  .top-bar > button > span {
    display: none;
  }

  .sides {
    display: flex;
    width: auto;
    margin: 6px 8px;
  }

  .sides button {
    flex: 1;
  }

  .panes-divider,
  .shows-results .pane:has(.editor),
  .shows-statements .pane:has(.desk) {
    display: none !important;
  }

  .pane {
    flex: 1 1 0 !important;
    min-width: 0 !important;
  }

  .desk {
    padding: 0;
  }

  .sheet {
    margin: 0;
    padding: 0 10px 10px;
    border-inline: 0;
  }

  .controls p,
  .readout {
    width: 100%;
  }

  .controls label {
    margin-right: auto;
  }

  .controls input {
    width: 5rem;
  }

  .controls .drive {
    min-width: 6.2rem;
  }

  .controls button svg {
    display: none;
  }
}

@media print {
  .app,
  .panes,
  .pane,
  .desk {
    display: block !important;
    height: auto !important;
    overflow: visible !important;
  }

  .top-bar,
  .panes-divider,
  .pane:has(.editor),
  .sheet [role="tablist"],
  #refusal,
  .controls :is(label, button) {
    display: none !important;
  }

  .desk,
  .sheet {
    margin: 0;
    padding: 0;
    border: 0;
    background: none;
    box-shadow: none;
    print-color-adjust: exact;
  }

  /* Any space after the last line could spill onto a page of its own. */
  .sheet .as-typed {
    display: block;
    padding-bottom: 0;
  }

  .as-typed h3 {
    break-after: avoid;
  }

  .as-typed ol {
    margin: 8px 0 0;
    padding: 0;
    font: 13px / 20px ui-monospace, monospace;
  }

  .as-typed li {
    display: flex;
    gap: 2ch;
    margin: 0;
    white-space: pre-wrap;
    overflow-wrap: anywhere;
  }

  .as-typed li::before {
    content: attr(data-line);
    flex: none;
    min-width: 4ch;
    color: var(--pencil);
    text-align: end;
  }

  .sheet[aria-busy="true"]::before {
    content: "Out of date: the statements changed after these results were worked out.";
    font-weight: 700;
  }

  .diagram,
  .elevation,
  #balance,
  #basis {
    break-inside: avoid;
  }
}
