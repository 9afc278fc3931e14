.making { padding: 0.6rem 0; border-top: 1px dashed #c9b893 }
.making button { width: 100% }
.problem { margin: 0; font-size: 0.85rem; font-weight: 600; color: var(--bad) }
#hitch:not(:empty) { margin-top: 0.4rem }

dialog { width: min(32rem, 100vw - 1.5rem); max-width: none; background: var(--paper); color: var(--ink) }
.top { display: flex; align-items: center; justify-content: space-between; gap: 1rem; margin-bottom: 0.6rem }
.top button { background: #efe2c4 }
h2 { margin: 0; font: 700 1.5rem var(--font-heading) }
form { display: grid; grid-template-columns: minmax(0, 1fr); gap: 0.7rem }
label { font: 700 1rem var(--font-heading) }
input { font-family: var(--font-sans); font-weight: 400 }

.casting {
  display: grid;
  grid-template-columns: min(7.5rem, 32%) minmax(0, 1fr);
  align-items: start;
  gap: 0.8rem;
  padding-top: 0.7rem;
  border-top: 1px dashed #c9b893;
}

.portrait { width: 100%; background: #efe2c4; border-radius: 6px }
.choices { display: flex; flex-wrap: wrap; gap: 0 1rem; margin-top: 0.3rem }
.choices label { padding: 0.3rem 0; font-style: italic; font-weight: 400; line-height: 1.5 }

.sending {
  display: grid;
  grid-template-columns: minmax(0, 1fr) auto;
  align-items: end;
  gap: 0.4rem 0.5rem;
  margin-top: 0.7rem;
  padding-top: 0.7rem;
  border-top: 1px dashed #c9b893;
}

/* The focus scrolls to the button, and this brings the line under it into sight too. */
.sending button { scroll-margin-bottom: 4rem }
.sending p { grid-column: 1 / -1; margin: 0; font: italic 0.95rem/1.2 var(--font-heading); color: #2f4f86 }
