.editor {
  --line: 20px;
  --figure: 4.5rem;
  flex: 1;
  min-height: 0;
  overflow-y: auto;
  scroll-padding-block: 3.5rem 1.5rem;
}

.column-heads, .margin li {
  display: grid;
  grid-template-columns: 1fr var(--figure) var(--figure);
  padding-inline: 0.75rem;
  text-align: end;
  white-space: nowrap;
}

.column-heads {
  position: sticky;
  top: 0;
  z-index: 3;
  padding-block: 0.45rem;
  border-bottom: 1px solid var(--border);
  background: var(--card);
  font: var(--label-font);
  letter-spacing: 0.05em;
  text-transform: uppercase;
}
.column-heads > :first-child { text-align: start; overflow: hidden; text-overflow: ellipsis }
/* It takes two lines in the height of one, so that the sheet doesn't move. */
.column-heads .leather { margin-block: -0.3rem; align-self: center; line-height: 1; letter-spacing: 0; white-space: normal }

/* The field is clear, and its lines are exactly as tall as the margin's rows behind them. */
.page { position: relative; isolation: isolate; padding-inline-end: calc(2 * var(--figure) + 0.75rem); --code-max-height: none }
.page :global(.viewer-frame) { border: 0; border-radius: 0; outline: 0; box-shadow: none; background: none }
.page :global(.code-lines) { outline: 0; background: none; font-size: 13px; line-height: var(--line) }
.page :global(textarea) { outline: 0; box-shadow: none }

.margin { position: absolute; inset: 8px 0 auto; z-index: -1; margin: 0; padding: 0; list-style: none }
.margin li { height: var(--line); margin: 0; font-size: 13px; line-height: var(--line); font-variant-numeric: tabular-nums }
.heading { background: color-mix(in srgb, var(--foreground) 7%, transparent) }
.source { box-shadow: inset 3px 0 var(--wet-clay); background: color-mix(in srgb, var(--wet-clay) 25%, transparent) }
.current { box-shadow: inset 3px 0 var(--wet); background: color-mix(in srgb, var(--wet-clay) 65%, transparent) }
.problem { box-shadow: inset 3px 0 var(--problem); background: color-mix(in srgb, var(--problem) 14%, transparent) }

.fired { grid-column: 2 }
.wet { color: var(--wet); font-weight: 700 }
.leather { color: var(--leather); font-weight: 700; font-style: italic }
.remark, .flag { grid-column: 2 / 4 }
.remark { color: var(--muted-foreground) }
.unused { color: light-dark(#8a5a00, #e6b450); font-style: italic }
.flag { display: flex; gap: 0.3rem; align-items: center; justify-content: end; color: var(--problem); font-weight: 700 }
.stale :is(.fired, .wet, .leather, .remark) { opacity: 0.45 }

@media (width < 600px) {
  .editor { --figure: 3.6rem }
  .page :global(.code-lines), .margin li { font-size: 12px }
}
