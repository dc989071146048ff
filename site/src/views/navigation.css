nav { display: flex; flex: 1; justify-content: center; gap: 0.25rem }

nav a {
  position: relative;
  display: grid;
  padding: 0.2rem 0.9rem;
  line-height: 1.15;
  text-align: center;
  text-decoration: none;
  white-space: nowrap;
  color: var(--ivory);
  border: 1px solid transparent;
  border-radius: 4px;
}

nav a:hover, a.arrow:hover { background: #ffffff14 }
nav a[aria-current] { color: var(--brass); background: var(--wall); border-color: #8a6d35 }
nav small { font-size: 0.72rem; font-style: italic; color: var(--faded) }

nav b {
  position: absolute;
  top: -0.35rem;
  right: -0.2rem;
  min-width: 1.1rem;
  padding-inline: 0.2rem;
  font-size: 0.72rem;
  line-height: 1.1rem;
  color: #2a1d10;
  background: var(--brass);
  border-radius: 1rem;
}

.sign { display: flex; align-items: center; justify-content: center; gap: 0.5rem }
h2 { margin: 0; font-size: 1.3rem; letter-spacing: 0.06em; font-variant: small-caps }
.seal { display: grid; color: var(--brass) }

.arrow {
  display: grid;
  place-items: center;
  width: 2.25rem;
  height: 2.25rem;
  color: var(--brass);
  border-radius: 50%;
}

@media (max-width: 62rem) {
  nav { order: 1; flex-basis: 100%; gap: 0 }
  nav a { flex: 1; padding-inline: 0.2rem; font-size: 0.88rem }
}
