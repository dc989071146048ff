.folio {
  --border: #7c623855;
  width: min(38rem, 100vw - 1rem);
  max-width: none;
  color: var(--ink);
  background: var(--paper);
  border: 3px double #8a6d35;
}

.folio.is-wide { width: min(66rem, 100vw - 1rem) }

.folio.is-full {
  display: flex;
  flex-direction: column;
  gap: 0.5rem;
  width: min(84rem, 100vw - 1rem);
  height: min(64rem, 100dvh - 1rem);
  max-height: none;
  margin: auto;
  padding: 0.5rem clamp(0.4rem, 1.2vw, 1rem);
}

.is-full > :global(*), .is-full header button { margin: 0 }
.folio::backdrop { background: #06110fb8 }

header { display: flex; align-items: center; justify-content: space-between; gap: 1rem }
h2 { margin: 0; font-size: 1.6rem; font-style: italic }
