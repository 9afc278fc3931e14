.furnishing { display: block; min-width: 0; margin: 0; padding: 0.6rem 0 0; border: 0; border-top: 1px dashed #c9b893; border-radius: 0 }
button { background: #efe2c4 }
button:hover:enabled { background: #e3d1a6 }
.top { display: flex; align-items: center; justify-content: space-between }
h3 { margin: 0; font: 700 1rem/1.2 var(--font-heading) }

p { margin: 0; font-size: 0.78rem; line-height: 1.3; font-weight: 600; color: var(--bad) }
.hint { font-weight: 400; color: var(--faded) }

/* The rows stay where they are as the notice changes. */
#furniture-notice { display: flex; align-items: center; min-height: 2.8rem }

.piece { display: flex; align-items: center; gap: 0.45rem; padding: 0.15rem 0 }
.piece > svg { flex: none; width: 2.1rem; background: #cdc2e3; border-radius: 5px }
.absent > svg { opacity: 0.6 }
.noun { flex: none; width: 3rem; font: italic 1rem var(--font-heading) }
.absent .noun { color: var(--faded) }
input { flex: 1; min-width: 0 }
.place { font-size: 0.78rem; font-variant-numeric: tabular-nums; color: var(--faded) }
.piece button { flex: none; margin-left: auto }
