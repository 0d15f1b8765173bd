.explainer { max-width: 60rem; margin-inline: auto; padding: 1rem clamp(0.75rem, 2.2vw, 2rem) 3rem }
h1 { margin: 0; font: 700 2rem/1.15 var(--font-heading); overflow-wrap: anywhere }
.summary { margin: 0.15rem 0 0.7rem; font: 1.125rem/1.35 var(--font-heading) }
.summary b { color: var(--wet) }

figure { position: relative; margin: 0.8rem 0 0 }

.stamp {
  position: absolute;
  z-index: 1;
  top: 0.3rem;
  left: 18%;
  margin: 0;
  padding: 0.25rem 0.5rem;
  border: 2px solid;
  background: var(--paper);
  color: var(--problem);
  font: var(--label-font);
  letter-spacing: 0.05em;
  text-transform: uppercase;
  rotate: -4deg;
}
