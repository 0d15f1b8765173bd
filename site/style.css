@import "stet/look";

@palette { color: #1c5d8c; gray: warm; buttons: ink }

/* Blue always means wet, green means leather hard, and the color of ink means fired. */
:root {
  --radius: 5px;
  --font-sans: "Franklin Gothic", "Libre Franklin", "Helvetica Neue", Arial, sans-serif;
  --font-heading: "Iowan Old Style", Charter, Georgia, "Times New Roman", serif;
  --label-font: 700 0.7rem/1.4 var(--font-sans);
  --paper: light-dark(#fbf7ef, #1c1a17);
  --wet: light-dark(#17598a, #8cc4ee);
  --wet-clay: light-dark(#cfe0ea, #274156);
  --leather: light-dark(#3d6414, #b2d67e);
  --leather-clay: light-dark(#d8e4bd, #37481f);
  --offcut: light-dark(#94357d, #eba3d8);
  --contents: light-dark(#fbeec4, #463c22);
  --problem: light-dark(#b3261e, #ff9c92);
}

.clay-raku { --clay: #aaa295 }
.clay-red { --clay: #c4653f }
.clay-buff { --clay: #d2a56b }
.clay-black { --clay: #554c48 }
.clay-porcelain { --clay: #f8f6f1 }

html, body { background: var(--paper) }
body { --background: var(--paper) }

@media screen {
  .app { display: flex; flex-direction: column; height: 100dvh }
  .app > main { flex: 1; min-height: 0 }
  .open-sheet { height: 100%; margin: 0; padding: 0 }
}

/* A printout is the explainer alone, to pin up by the wheel. */
@media print {
  :root { --paper: white }
  .app .panes, .app .pane { display: block; height: auto; overflow: visible }
  .app .pane:has(.workbench), .app .panes-divider { display: none }
}

.workbench { display: flex; flex-direction: column; height: 100%; background: var(--card) }

.swatch { display: inline-block; flex: none; width: 0.95rem; height: 0.95rem; border: 1px solid var(--muted-foreground); border-radius: 50%; background: var(--clay) }
