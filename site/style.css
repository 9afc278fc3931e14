@import "stet/look";

@palette { color: #17614f; gray: warm }

:root {
  --font-heading: "Iowan Old Style", "Palatino Linotype", Georgia, "Liberation Serif", serif;
  --night: #16222b;
  --paper: #fbf3e0;
  --ink: #33261f;
  --faded: #6f5f52;
  --gold: #f0cd78;
  --good: #1c6e4a;
  --bad: #b2352b;
}

html, body { background: var(--night) }
