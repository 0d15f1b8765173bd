header { display: flex; align-items: center; justify-content: space-between; margin-bottom: 0.6rem }
h2 { margin: 0; font: 700 1.5rem var(--font-heading) }
h3 { margin: 1.1rem 0 0.4rem; padding-top: 0.4rem; border-top: 2px solid; font: 700 1rem var(--font-sans) }
h3 small { font-weight: 400; color: var(--muted-foreground) }
p { margin: 0.6rem 0 0 }
dl { display: grid; grid-template-columns: 5.6rem 1fr; gap: 0.3rem 0.5rem; margin: 0 }
dt, dd { margin: 0; font-size: 0.85rem }
dt { color: var(--foreground); font-weight: 700 }
