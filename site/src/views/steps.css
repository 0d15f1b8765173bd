.steps { display: grid; grid-template-columns: repeat(auto-fill, minmax(12.5rem, 1fr)); gap: 1.1rem 1.75rem }
section { break-inside: avoid }
h3 { margin: 0 0 0.2rem; font: var(--label-font); letter-spacing: 0.05em; text-transform: uppercase }
dl { display: block; margin: 0 }
dl div { display: flex; justify-content: space-between; gap: 0.5rem; padding-block: 0.12rem; border-bottom: 1px dotted var(--input) }
dt, dd { margin: 0; font-size: inherit }
dt { color: var(--foreground); font-weight: 400; overflow-wrap: anywhere }
dd { color: var(--wet); font-weight: 700; white-space: nowrap }
.at-trimming dd { color: var(--leather); font-style: italic }
p { margin: 0.4rem 0 0; font: italic 1.1em/1.25 var(--font-heading); overflow-wrap: anywhere }

@media print {
  .steps { grid-template-columns: repeat(5, 1fr); gap: 0.9rem; font-size: 0.72rem }
}
