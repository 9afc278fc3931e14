text { text-anchor: middle }
.stencil { font: 700 9.5px var(--font-sans); fill: #6b2a20 }
.fascia { font: 700 29px var(--font-heading); letter-spacing: 7px; fill: #f0cd78 }
.aside { font-size: 11px; letter-spacing: 3px }
