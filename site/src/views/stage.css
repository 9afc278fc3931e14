#stage { display: block; width: 100%; touch-action: none; user-select: none; -webkit-user-select: none }
.holding { cursor: crosshair }
.can-grab { cursor: grab }
text { text-anchor: middle; fill: var(--ink) }

#current { animation: arrive 0.3s ease-out }
@keyframes arrive { from { opacity: 0; translate: -40px 0 } }

.invitation path { fill: #fff; stroke: var(--ink); stroke-width: 1.5; stroke-linejoin: round }
.invitation text { font: italic 700 19px var(--font-heading) }

.aim circle { fill: #fff; stroke: var(--ink); stroke-width: 1.2 }
.aim #target { fill: #ffffff99; stroke: #d9483b; stroke-width: 4 }

.timer .face { fill: var(--ink) }
.timer .ring { fill: none; stroke: var(--gold); stroke-width: 4 }
.timer text { font: 700 14px var(--font-sans); fill: #fff }

@media (prefers-reduced-motion: reduce) { #current { animation: none } }
