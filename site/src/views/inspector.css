/* The tray's height is fixed, so that the sheet doesn't jump as problems come and go. */
.tray {
  display: grid;
  flex: none;
  align-content: start;
  gap: 0.4rem;
  height: min(8.5rem, 36%);
  overflow-y: auto;
  padding: 0.6rem 0.9rem;
  border-top: 1px solid var(--foreground);
  background: var(--paper);
  font-size: 0.85rem;
}
p { margin: 0 }
code { white-space: nowrap }

.adjust, .additions { display: flex; align-items: center; gap: 0.4rem }
.adjust { min-height: 1.75rem }
.adjust h2 { flex: 0 1 9rem; margin: 0; font: 700 1.1rem/1.1 var(--font-heading) }
.adjust h2::first-letter { text-transform: uppercase }
.adjust input { flex: 1; min-width: 0; accent-color: var(--wet) }
.additions { flex-wrap: wrap }
