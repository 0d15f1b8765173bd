svg { display: block; width: 100%; font-family: var(--font-sans) }
@media screen {
  svg { max-height: max(100dvh - 13rem, 28rem) }
}

polygon { stroke-linejoin: round }
text { font-size: 13px; fill: var(--muted-foreground) }

.ground { stroke: var(--foreground) }
.wet { fill: var(--wet-clay); stroke: var(--wet); stroke-width: 1.2 }
.wet-hollow { fill: var(--wet-clay); opacity: 0.3 }
.fired { fill: var(--clay); stroke: var(--foreground); stroke-width: 1.4; transition: fill 0.2s }
.hatched { fill: url(#hatching) }
pattern line { stroke: #0006; stroke-width: 1 }
.contents { fill: var(--contents); stroke: var(--foreground); stroke-width: 0.5 }
.scale-bar rect { fill: var(--foreground) }

@media screen and (width < 960px) {
  svg { max-height: max(100dvh - 26rem, 19rem) }
}
