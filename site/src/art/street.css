text { font: 700 26px var(--font-heading); fill: var(--gold); text-anchor: middle }
.confetti { opacity: 0; transform-box: fill-box; transform-origin: center }
.sign { transform-origin: 104px 206px }

@media (prefers-reduced-motion: no-preference) {
  .door { animation: slide 0.5s ease-out }
  .sign { animation: swing 2s ease-in-out }
  .onlooker { animation: slide 1.4s ease-out }
  .confetti { animation: fall 2.4s ease-in }
}

@keyframes slide { from { translate: -260px 0 } }
@keyframes swing { 25% { rotate: -18deg } 50% { rotate: 10deg } 75% { rotate: -4deg } }
@keyframes fall { 5%, 85% { opacity: 1 } to { translate: 0 400px; rotate: 600deg } }
