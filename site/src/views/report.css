.report {
  display: grid;
  gap: 0.6rem;
  padding: 1rem 1.1rem 1.1rem;
  background: var(--night);
  border: 3px double var(--brass);
  border-radius: 6px;
}

h2 {
  display: flex;
  align-items: center;
  gap: 0.4rem;
  margin: 0;
  font-size: 1.45rem;
  font-style: italic;
  color: var(--brass);
  outline: none;
}

p { margin: 0 }
.row > * { flex: 1 }
.primary { min-height: 2.8rem; font-size: 1.1rem; color: #2a1d10; background: var(--brass) }
.primary:hover { background: #f2d892 }
