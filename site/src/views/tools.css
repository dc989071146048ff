.tools { display: grid; grid-template-columns: 1fr 1fr; gap: 0.5rem }

button {
  min-height: 2.6rem;
  font-size: 1rem;
  color: var(--ivory);
  background: #0c1e1b99;
  border: 1px solid #8a6d35;
}

button:enabled:hover { background: #2b5247 }
