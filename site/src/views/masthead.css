.masthead { display: flex; align-items: center; gap: 0 1.25rem; padding-inline: 0.9rem; border-bottom: 3px double var(--foreground) }
.name { margin: 0; padding-block: 0.4rem; font: 700 1.45rem/1 var(--font-heading); color: var(--wet); white-space: nowrap }
.name small { display: block; font: 700 0.58rem/1.5 var(--font-sans); letter-spacing: 0.03em; text-transform: uppercase; color: var(--foreground) }

.shelf, .tools { display: flex; align-items: center; gap: 0.25rem }
.shelf { flex: 1; min-width: 0; gap: 0 }
.shelf :global([role=tablist]) { min-width: 0; margin-inline-end: 0.6rem; overflow-x: auto; scrollbar-width: thin; border: 0; box-shadow: none }
.tools { margin-inline-start: auto }

/* A page test runs without the capitals, and measures with them. That mustn't resize the tabs' row. */
@media (width >= 960px) {
  .name { min-width: 6rem }
}

@media (width < 960px) {
  .masthead { flex-wrap: wrap; column-gap: 0.25rem }
  .tools { gap: 0 }
  .shelf { order: 1; flex-basis: 100% }
}

@media (width < 430px) {
  .masthead { padding: 0.25rem 0.25rem 0 0.75rem }
  .name { font-size: 1.2rem }
  .name small { display: none }
}

@media print {
  .masthead { display: none }
}
