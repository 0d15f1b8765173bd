.ball-form { display: grid; grid-template-columns: auto auto auto; align-items: center; gap: 0 0.2rem; margin: 0 }
label { margin-inline-end: 0.3rem; font: var(--label-font); letter-spacing: 0.05em; text-transform: uppercase }
input { width: 7rem; height: auto; min-height: 0; align-self: stretch; padding: 0 0.4rem }
button { padding-inline: 0.4rem }

/* It wraps under the field, so that no control moves sideways when it appears. */
p { grid-column: 1 / -1; contain: inline-size; margin: 0; font-size: 0.8rem; line-height: 1.3; color: var(--problem) }
p:not(:empty) { padding-top: 0.2rem }
