@import "stet/look";

@palette { color: #12808c }

:root {
  --sand: #f2dfb8;
  --ink: #12343b;
  --deep: #0e3037;
  --mist: #9cc7c6;
  --coral: #e8532f;
  --indigo: #4a43b5;
  --gold: #ffd75e;
  --alarm: #c81e3c;
  --font-heading: "Iowan Old Style", "Palatino Linotype", Palatino, Georgia, serif;
  --radius: 10px;
}

button:not(.primary, .ghost, .plain) { background: #ffffff17; border-color: #ffffff2b }
button:not(.primary, :disabled):hover { background: #ffffff2b }

h2, h3 { font-family: var(--font-heading) }
dialog { background: var(--deep) }
dialog h2 { font-size: 1.6rem }

aside h2 {
  margin: 0 0 0.4rem;
  color: var(--mist);
  font: 700 0.72rem var(--font-sans);
  letter-spacing: 0.09em;
  text-transform: uppercase;
}

.side-coral { --side: var(--coral); --side-dark: #6b1d0e; --side-light: #ffcdb2 }
.side-indigo { --side: var(--indigo); --side-dark: #1b1750; --side-light: #cfd0ff }

@media (prefers-reduced-motion: reduce) {
  * { animation: none !important; transition: none !important }
}
