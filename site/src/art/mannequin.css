.mannequin { --light: 100%; stroke: #38231a; stroke-width: 1.1; stroke-linejoin: round }
.far { --light: 78% }
.highlight { stroke: #fff; stroke-width: 3 }

.outfit-0 { --shirt: #d9483b; --trousers: #2f3f66 }
.outfit-1 { --shirt: #f0b429; --trousers: #4d6b57 }
.outfit-2 { --shirt: #23968f; --trousers: #f3ead8 }
.outfit-3 { --shirt: #f6f1e6; --trousers: #9c3d54 }
.outfit-4 { --shirt: #8a5fb8; --trousers: #3a3644 }
.outfit-5 { --shirt: #3f7fd1; --trousers: #c98a4b }
.outfit-6 { --shirt: #f08aa5; --trousers: #245f66 }
.outfit-7 { --shirt: #79a843; --trousers: #69452f }

.wood { --paint: #edc48e }
.shirt { --paint: var(--shirt) }
.trousers { --paint: var(--trousers) }
.shoe { --paint: #4a2f26 }
.hair { --paint: #8d4423 }
.wood, .shirt, .trousers, .shoe, .hair { fill: color-mix(in srgb, var(--paint) var(--light), #2a1626) }

.cheek { fill: #e9927a; stroke: none }
.features { fill: none; stroke-linecap: round }
.pin { fill: #38231a }
.locked .pin { fill: #ffd75e }
