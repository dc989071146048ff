ul {
  display: grid;
  grid-template-columns: repeat(auto-fill, minmax(min(10.5rem, 45%), 1fr));
  gap: 0.9rem 0.75rem;
  padding: 0;
  list-style: none;
}

/* There may be hundreds, so the browser only lays out those that are in sight. */
li {
  display: grid;
  align-content: start;
  margin: 0;
  line-height: 1.2;
  text-align: center;
  content-visibility: auto;
  contain-intrinsic-size: auto 9rem;
}

.pen {
  margin-bottom: 0.3rem;
  padding: 10% 4% 0;
  background: radial-gradient(at 50% 35%, #5f9478, #22463c);
  border-bottom: 4px solid #4a2d19;
  border-radius: 50% 50% 0 0 / 18% 18% 0 0;
}

strong { letter-spacing: 0.1em }
small { font-style: italic; color: var(--pencil) }
