.controls {
  display: flex;
  flex-wrap: wrap;
  align-items: start;
  gap: 0.35rem 1.5rem;
  padding-block: 0.4rem;
  border-top: 2px solid var(--foreground);
  border-bottom: 1px solid var(--border);
}
.group { display: flex; flex-wrap: wrap; align-items: center; gap: 0.2rem }
.name { margin-inline-end: 0.3rem; font: var(--label-font); letter-spacing: 0.05em; text-transform: uppercase }
button { gap: 0.25rem; padding-inline: 0.4rem }
[aria-pressed=true] { background: var(--card); box-shadow: inset 0 0 0 1.5px var(--foreground) }

@media print {
  .controls { display: none }
}
