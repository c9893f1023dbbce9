@import "stet/look";
@import "./styles/frame.css";
@import "./styles/editor.css";
@import "./styles/sheet.css";
@import "./styles/sketch.css";
@import "./styles/diagram.css";
@import "./styles/tables.css";
@import "./styles/media.css";

@palette { color: #1f5f8b; gray: cool }

:root {
  --radius: 6px;
  --paper: light-dark(#fffefb, #161c24);
  --background: var(--paper);
  --desk: light-dark(#e9e7e0, #0c1015);
  --ink: light-dark(#1c2733, #dfe6ee);
  --pencil: light-dark(#5d6875, #9aa7b5);
  --rule: light-dark(#d9dcdc, #2e3945);
  --concrete: light-dark(#c9ced3, #56626f);
  --load: light-dark(#1f5f8b, #7fbdea);
  --lane: light-dark(#a1307f, #f29bd6);
  --fault: light-dark(#b3261e, #ff8f85);
}
