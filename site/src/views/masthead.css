header {
  display: flex;
  flex-wrap: wrap;
  align-items: center;
  justify-content: space-between;
  gap: 0.3rem 1rem;
  padding: 0.5rem 1.5rem;
  background: var(--night);
  border-bottom: 3px double #8a6d35;
}

h1 { margin: 0; font-size: 1.6rem; font-style: italic; color: var(--brass) }
.buttons { display: flex }
button { font-size: 1rem; color: var(--ivory) }
b { color: var(--brass) }

@media (max-width: 36rem) {
  header { padding: 0.25rem 0.75rem 0.4rem }
  h1 { font-size: 1.3rem }
  .label { display: none }
}
