@import "stet/look";

@palette { color: #17614f; gray: warm }

:root {
  --font-heading: "Iowan Old Style", "Palatino Linotype", Georgia, "Liberation Serif", serif;
  --night: #16222b;
  --paper: #fbf3e0;
  --ink: #33261f;
  --faded: #6f5f52;
  --gold: #f0cd78;
  --good: #1c6e4a;
  --bad: #b2352b;
}

html, body { background: var(--night) }

/* Buttons that sit on the night sky. */
.brass { border: 1px solid #f0cd7866; background: #ffffff0d; color: var(--paper); box-shadow: none }
.brass:hover:enabled { background: #ffffff24 }
.brass:disabled { opacity: 0.4 }
.brass:focus-visible { outline: 2px solid var(--gold); outline-offset: 2px }
.brass:is(.lit, [aria-pressed="true"], [aria-current="true"]):enabled { background: var(--gold); color: var(--ink) }

/* Wherever a player's own titles can appear, they keep their spaces and stay inside their box. */
.memo :is(h2, h3, .standing), #caption, #commentary, dialog.confirm p { white-space: pre-wrap; overflow-wrap: anywhere }

dialog.confirm { background: var(--paper); color: var(--ink) }
dialog.confirm h2 { font: 700 1.3rem var(--font-heading) }
