.damage { display: flex; flex-wrap: wrap; align-items: center; gap: 0.35rem 0.5rem; padding: 0.4rem 0.9rem; border-bottom: 1px solid var(--border); background: color-mix(in srgb, var(--problem) 14%, transparent) }
p { flex: 1 1 20rem; margin: 0 }
b { color: var(--problem) }

@media print {
  .damage { display: none }
}
