.hall { display: flex; flex-direction: column; gap: 0.5rem; min-width: 0 }
.hall > header { text-align: center }
h2 { margin: 0; font-size: 1.3rem; letter-spacing: 0.06em; font-variant: small-caps }
.advice { min-height: 1.5em; margin: 0.15rem 0 0; color: var(--faded); font-style: italic }

.exhibits {
  --columns: 2;
  --gap: 1.25rem;
  display: flex;
  flex: 1;
  flex-wrap: wrap;
  place-content: center;
  gap: 0.75rem var(--gap);
  margin: 0;
  padding: 0;
  list-style: none;
}

.of-5, .of-6 { --columns: 3 }

/* Two rows of exhibits fit in the window, whether its width or its height runs out first. */
.exhibit {
  container-type: inline-size;
  position: relative;
  width: min((100% - var(--gap) * (var(--columns) - 1)) / var(--columns), max(16rem, 70dvh - 9rem));
}

.skeleton-row { position: relative; display: grid; grid-template-columns: repeat(3, 1fr) }

.bone { position: relative; aspect-ratio: 120 / 200; padding: 0; cursor: pointer }
.bone .tag { position: absolute; left: 50%; bottom: 0; translate: -50% 0; font-size: 1.3rem }
.bone[aria-pressed="true"] .tag { outline: 3px solid white }

@media (max-width: 52rem) {
  .exhibits { --columns: 2; --gap: 0.6rem }
  .advice { min-height: 3em; font-size: 0.9rem }
}
