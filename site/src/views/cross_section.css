svg { display: block; width: 100%; font-family: var(--font-sans) }
@media screen {
  svg { max-height: max(100dvh - 14.75rem, 28rem) }
}

.throwing { --stage: var(--wet); --stage-clay: var(--wet-clay) }
.trimming { --stage: var(--leather); --stage-clay: var(--leather-clay) }

polygon { stroke-linejoin: round }
text { font-size: 13px; fill: var(--muted-foreground) }

.ground { stroke: var(--foreground) }
.wet, .leather { fill: var(--stage-clay); stroke: var(--stage); stroke-width: 1.2 }
.hollow { fill: var(--stage-clay); opacity: 0.3 }
.offcut { fill: var(--offcut); fill-opacity: 0.4; stroke: var(--offcut); stroke-dasharray: 3 2 }
.fired { fill: var(--clay); stroke: var(--foreground); stroke-width: 1.4; transition: fill 0.2s }
.hatched { fill: url(#hatching) }
pattern line { stroke: #0006; stroke-width: 1 }
.contents { fill: var(--contents); stroke: var(--foreground); stroke-width: 0.5 }
.scale-bar rect { fill: var(--foreground) }

@media screen and (width < 960px) {
  svg { max-height: max(100dvh - 26rem, 19rem) }
}

/* This leaves room for both lists on the same sheet of paper. */
@media print {
  svg { max-height: 11cm }
}
