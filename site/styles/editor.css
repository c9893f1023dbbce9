/* The field for statements. It grows with its text, so that the margin scrolls along with it. */

.editor {
  --line-height: 20px;
  --top: 8px;
  display: grid;
  grid-template: minmax(0, 1fr) auto / minmax(0, 1fr);
  height: 100%;
  background: var(--paper);
}

.ruled {
  --note-width: 80px;
  container-type: size;
  display: grid;
  grid-template: minmax(max-content, 1fr) / minmax(0, 1fr) calc(var(--note-width) + 8px);
  overflow-y: auto;
}

.ruled:has(.in-words) {
  --note-width: 140px;
}

.ruled .viewer-frame {
  --code-max-height: none;
  --code-min-height: calc(100cqh - 16px);
  margin: 0;
  border: 0;
  border-radius: 0;
  outline: 0;
  background: transparent;
  box-shadow: none;
}

.ruled .code-field {
  font-size: 13px;
  line-height: var(--line-height);
}

.ruled .is-marked {
  background: color-mix(in srgb, var(--fault) 14%, transparent);
  text-decoration: underline wavy var(--fault);
}

.margin {
  position: relative;
  border-left: 1px solid var(--rule);
}

.margin.behind .verdict {
  opacity: 0.4;
}

.margin .note {
  position: absolute;
  top: calc(var(--top) + (var(--line) - 1) * var(--line-height) + 1px);
  left: 4px;
  display: flex;
  align-items: center;
  justify-content: space-between;
  width: var(--note-width);
  height: calc(var(--line-height) - 2px);
  min-height: 0;
  padding: 0 6px;
  overflow: hidden;
  font-size: 12px;
}

.note.mistake {
  color: var(--fault);
}

.first-mistake {
  margin: 0;
  padding: 10px 14px;
  border-top: 2px solid var(--fault);
  background: color-mix(in srgb, var(--fault) 7%, transparent);
  overflow-wrap: anywhere;
}
