#stage { display: block; width: 100%; border-radius: 8px; touch-action: none; user-select: none; -webkit-user-select: none }
#stage:focus { outline: none }
#stage:focus-visible { outline: 2px solid var(--gold); outline-offset: 2px }
.holding { cursor: crosshair }
.can-grab { cursor: grab }
.can-slide { cursor: ew-resize }
.can-pick :global(#placed) { cursor: pointer }

/* The glass, the tags and the ring let a press through to the figure that's behind them. */
#stage :global(#placed ~ :not(#current)) { pointer-events: none }
text { text-anchor: middle; fill: var(--ink) }

#current { animation: arrive 0.3s ease-out }
@keyframes arrive { from { opacity: 0; translate: -40px 0 } }

.dial { fill: var(--paper); stroke: #c79a3d; stroke-width: 5 }
.remaining { fill: none; stroke: var(--good); stroke-width: 7 }
.late .remaining { stroke: var(--bad) }
#seconds { font: 700 42px var(--font-heading); font-variant-numeric: lining-nums }
.late #seconds { fill: var(--bad) }
.small-print { font: 700 8.5px var(--font-sans) }

.tag {
  font: italic 700 25px var(--font-heading);
  stroke: #fff;
  stroke-width: 6;
  stroke-linejoin: round;
  paint-order: stroke;
  animation: announce 4s forwards;
}
@keyframes announce { 0%, 100% { opacity: 0 } 5%, 85% { opacity: 1 } }

.picking :global(#placed > :not([filter])) { opacity: 0.6 }
.picking .tag { visibility: hidden }

#name-tag :is(path, rect) { fill: var(--ink) }
#name-tag text { font: italic 700 25px var(--font-heading); fill: var(--gold) }

.invitation path { fill: #fff; stroke: var(--ink); stroke-width: 1.5; stroke-linejoin: round }
.invitation text { font: italic 700 19px var(--font-heading) }

.width { fill: #ffffff26; stroke: #fff; stroke-width: 2; stroke-dasharray: 6 5 }
.width.misfit { fill: #d9483b55; stroke: var(--bad) }

.aim circle { fill: #fff; stroke: var(--ink); stroke-width: 1.2 }
.aim #target { fill: #ffffff99; stroke: #d9483b; stroke-width: 4 }

.timer .face { fill: var(--ink) }
.timer .ring { fill: none; stroke: var(--gold); stroke-width: 4 }
.timer text { font: 700 14px var(--font-sans); fill: #fff }

@media (prefers-reduced-motion: reduce) { #current { animation: none } }
