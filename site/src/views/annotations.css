text { font-size: 13px; fill: var(--foreground) }
.heading { font-size: 10.5px; font-weight: 700; letter-spacing: 0.05em; text-transform: uppercase; fill: var(--stage) }
.title { font-weight: 700 }
.wet { font-size: 19px; font-weight: 700; fill: var(--wet) }
.leather { font-size: 19px; font-weight: 700; font-style: italic; fill: var(--leather) }
.fired { font-size: 12px; fill: var(--muted-foreground) }
.compact .title { font-size: 12px }
.compact :is(.wet, .leather) { font-size: 17px }

.leader { fill: none; stroke: var(--muted-foreground); stroke-width: 0.7 }
.span { stroke: var(--stage); stroke-width: 0.7; stroke-dasharray: 2 4; opacity: 0.7 }
.jaw { fill: var(--stage) }
.rule { fill: var(--stage); stroke: var(--stage) }

.capacity .amount { font: 700 30px var(--font-heading) }
.capacity rect { fill: var(--contents) }
.inside text { paint-order: stroke; stroke: var(--contents); stroke-width: 5; stroke-linejoin: round }
.balls .heading { fill: var(--wet) }
.balls circle { fill: var(--wet-clay); stroke: var(--wet); stroke-width: 1.2 }

.callout { cursor: pointer; outline: 0 }
.callout rect { fill: transparent }
.callout:focus-visible rect { stroke: var(--stage); stroke-width: 2 }

@media screen {
  .callout:is(:hover, .current) rect { fill: var(--stage-clay); fill-opacity: 0.55 }
  .callout:is(:hover, .current) :is(.span, .leader) { stroke: var(--stage); stroke-width: 1.5; stroke-dasharray: none; opacity: 1 }
}
