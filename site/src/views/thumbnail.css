.thumbnail { display: flex; align-items: center; gap: 0.4rem }
.thumbnail span { max-width: 11rem; overflow: hidden; text-overflow: ellipsis; white-space: nowrap }
svg { flex: none; width: 1.5rem; height: 1.5rem; fill: var(--clay); stroke: var(--clay); stroke-width: 0.5; filter: drop-shadow(0 0 0.7px var(--foreground)) }
