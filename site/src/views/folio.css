.folio {
  --border: #7c623855;
  width: min(38rem, 100vw - 1rem);
  max-width: none;
  color: var(--ink);
  background: var(--paper);
  border: 3px double #8a6d35;
}

.folio.wide { width: min(66rem, 100vw - 1rem) }
.folio::backdrop { background: #06110fb8 }

header { display: flex; align-items: center; justify-content: space-between; gap: 1rem }
h2 { margin: 0; font-size: 1.6rem; font-style: italic }
