header { display: flex; align-items: center; justify-content: space-between; gap: 0.5rem }
h2 { margin: 0; font: 700 0.95rem var(--font-sans); color: var(--problem) }
ul { margin: 0; padding: 0; list-style: none }
li { display: grid; grid-template-columns: 3.6rem 1fr; align-items: baseline; justify-items: start; margin-top: 0.35rem; overflow-wrap: anywhere }
li button { color: var(--problem); font-weight: 700 }
