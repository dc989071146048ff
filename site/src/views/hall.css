.hall { display: flex; flex-direction: column; gap: 0.5rem; min-width: 0 }
.hall > header { text-align: center }
.advice { min-height: 1.5em; margin: 0.15rem 0 0; color: var(--faded); font-style: italic }

.exhibits {
  --columns: 2;
  --gap: 1.25rem;
  display: flex;
  flex: 1;
  flex-wrap: wrap;
  place-content: center;
  gap: 0.75rem var(--gap);
  margin: 0;
  padding: 0;
  list-style: none;
}

.of-5, .of-6 { --columns: 3 }

@media (max-width: 52rem) {
  .exhibits { --columns: 2; --gap: 0.6rem }
  .advice { min-height: 3em; font-size: 0.9rem }
}
