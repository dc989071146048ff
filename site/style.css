@import "stet/look";

@palette { color: #b8862f; gray: warm }

:root {
  --serif: "Iowan Old Style", "Palatino Linotype", Palatino, "Book Antiqua", Georgia, serif;
  --font-sans: var(--serif);
  --font-heading: var(--serif);
  --font-size: 16px;

  --wall: #17352f;
  --night: #0c1e1b;
  --ivory: #f4ead2;
  --faded: #b9c8ba;
  --brass: #e3bd6a;
  --paper: #f3e7ca;
  --ink: #33261a;
  --pencil: #6f5b42;
}

body { background: var(--night) }

.museum {
  display: grid;
  grid-template: auto 1fr / minmax(0, 1fr);
  min-height: 100dvh;
  overflow: clip;
  color: var(--ivory);
  background:
    radial-gradient(ellipse at 38% 45%, transparent 45%, #06110f99),
    repeating-linear-gradient(90deg, transparent 0 2.2rem, #ffffff06 2.2rem 4.4rem),
    var(--wall);
}

.museum > main {
  display: grid;
  grid-template-columns: minmax(0, 1fr) clamp(20.5rem, 26vw, 25rem);
  gap: 1.5rem;
  width: 100%;
  max-width: 110rem;
  margin-inline: auto;
  padding: 1.25rem 1.5rem;
}

.desk { display: flex; flex-direction: column; gap: 0.8rem; min-width: 0 }

.tools button, .report .row > * {
  color: var(--ivory);
  background: #0c1e1b99;
  border: 1px solid #8a6d35;
}

.tools button:enabled:hover, .report .row > :hover { background: #2b5247 }

@media (max-width: 52rem) {
  .museum > main { grid-template: auto 1fr / minmax(0, 1fr); gap: 0.75rem; padding: 0.4rem 0.6rem 1rem }
}
