.explainer { max-width: 60rem; margin-inline: auto; padding: 1rem clamp(0.75rem, 2.2vw, 2rem) 3rem }
h1 { margin: 0; font: 700 2rem/1.15 var(--font-heading); overflow-wrap: anywhere }
.summary { margin: 0.15rem 0 0.7rem; font: 1.125rem/1.35 var(--font-heading) }
.wet { color: var(--wet) }
.leather { color: var(--leather); font-style: italic }

.stages { display: flex; justify-content: center; margin-top: 0.4rem }
figure { position: relative; margin: 0.2rem 0 0 }

section, footer { margin-top: 1.5rem; padding-top: 0.5rem; border-top: 2px solid var(--foreground) }
h2 { display: flex; flex-wrap: wrap; align-items: baseline; gap: 0 0.75rem; margin: 0 0 0.7rem; font: 700 1.35rem var(--font-heading) }
h2 small, footer { font: 400 0.8rem/1.45 var(--font-sans); letter-spacing: 0; color: var(--muted-foreground) }
footer { border-top: 1px solid var(--border) }

.stamp {
  position: absolute;
  z-index: 1;
  top: 0.3rem;
  left: 18%;
  margin: 0;
  padding: 0.25rem 0.5rem;
  border: 2px solid;
  background: var(--paper);
  color: var(--problem);
  font: var(--label-font);
  letter-spacing: 0.05em;
  text-transform: uppercase;
  rotate: -4deg;
}

/* Above the sheet there's room for only one thing, so the picture comes first. */
@media screen and (width < 960px) {
  .explainer { display: grid; grid-template-columns: minmax(0, 1fr); padding-top: 0 }
  .stages { order: -3 }
  figure { order: -2; margin: 0.2rem 0 }
  .explainer > :global(.controls) { order: -1; margin-bottom: 0.9rem }
  h1 { font-size: 1.5rem }
  .stamp { left: 29% }
}

@media print {
  .explainer { padding: 0 }
  section, footer { break-inside: avoid; margin-top: 0.8rem }
  h2 { margin-bottom: 0.4rem }
  .stages, .other-clays { display: none }
}
