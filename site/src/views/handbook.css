.handbook { width: min(66rem, 100vw - 1.5rem); max-width: none; background: var(--paper); color: var(--ink) }
.top { display: flex; align-items: center; justify-content: space-between; gap: 1rem }
h2 { margin: 0; font: 700 1.5rem var(--font-heading) }
h3 { margin: 1.2rem 0 0.6rem; font: 700 1.15rem var(--font-heading) }
h4 { margin: 0; font: 700 1rem var(--font-heading) }

ul { display: grid; grid-template-columns: repeat(auto-fill, minmax(17rem, 1fr)); gap: 0.9rem; padding: 0 }
li { display: grid; grid-template-columns: 6rem 1fr; gap: 0.7rem; margin: 0 }
li p { margin: 0.15rem 0 0; font-size: 0.78rem; line-height: 1.3; color: var(--faded) }
li .tip { font: italic 0.9rem/1.2 var(--font-heading); color: #2f4f86 }

.sketch { width: 100%; background: #efe2c4; border-radius: 6px }
.struck .sketch { background: #cfe6c8 }
.struck h4 { color: var(--good) }
.keys { max-width: 22rem }
