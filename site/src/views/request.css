.memo {
  position: relative;
  padding: 1.2rem 1.1rem 0.9rem;
  background: var(--paper);
  color: var(--ink);
  border-radius: 3px;
  box-shadow: 0 8px 24px #0006;
}

/* This is the tape that holds it up. */
.memo::before {
  content: "";
  position: absolute;
  inset: -10px 36% auto;
  height: 22px;
  background: #e3c888cc;
  rotate: -2deg;
}

p, h2, h3, ul { margin: 0; padding: 0 }
ul { list-style: none }
h2 { font: 700 1.65rem/1.3 var(--font-heading) }
h3 { font: 700 1rem/1.2 var(--font-heading) }
h3 i { font-weight: 400 }

.from { font-size: 0.7rem; letter-spacing: 0.1em; text-transform: uppercase; color: var(--faded) }
.message { margin-bottom: 0.7rem; font: italic 1.02rem/1.3 var(--font-heading) }
.role, .extra, .tally { margin: 0; padding: 0.6rem 0; border-top: 1px dashed #c9b893 }
.tally { padding-bottom: 0; font-size: 0.8rem }

.role { display: grid; grid-template-columns: 4.6rem 1fr; gap: 0.7rem }
.role p { margin-top: 0.2rem; font-size: 0.78rem; line-height: 1.3 }
.sketch { width: 100%; background: #efe2c4; border-radius: 6px }
.needs { color: var(--faded) }
.role .tip { font: italic 0.9rem/1.2 var(--font-heading); color: #2f4f86 }
.standing { font-weight: 600; color: var(--bad) }
.filled .standing { display: flex; align-items: center; gap: 0.25rem; color: var(--good) }
.filled .sketch { background: #cfe6c8 }
