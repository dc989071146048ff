/* The skeletons stay in sight while a long notebook is scrolled. */
.hall {
  position: sticky;
  top: 0.5rem;
  z-index: 1;
  display: flex;
  flex-direction: column;
  align-self: start;
  gap: 0.5rem;
  min-width: 0;
  min-height: calc(100dvh - 6.25rem);
}

.alert { align-self: center; margin: 0; padding: 0.35rem 1rem; border: 1px solid var(--brass) }
.hall > header { text-align: center }
.advice { min-height: 1.5em; margin: 0.15rem 0 0; color: var(--faded); font-style: italic }

/* Two rows of exhibits fit in the window, whether its width or its height runs out first. */
.exhibits {
  --columns: 2;
  --gap: 1.25rem;
  --reserved: 8.5rem;
  display: flex;
  flex: 1;
  flex-wrap: wrap;
  place-content: center;
  gap: 0.75rem var(--gap);
  width: min(100%, var(--columns) * max(17rem, 70dvh - var(--reserved)));
  margin: 0 auto;
  padding: 0;
  list-style: none;
}

.alert ~ .exhibits { --reserved: 11rem }
.of-5, .of-6 { --columns: 3; row-gap: 5dvh }

/* An upright tablet has height to spare, and the narrowest phones have no room for three. */
@media (min-width: 52.01rem) and (max-aspect-ratio: 1), (max-width: 23rem) {
  .of-5, .of-6 { --columns: 2; row-gap: 0.75rem }
}

/* The advice may take two lines here, and the skeletons mustn't jump when it changes. */
@media (max-width: 70rem) { .advice { min-height: 3em } }

@media (max-width: 52rem) {
  .hall { position: relative; top: 0; min-height: 0 }
  .exhibits { --gap: 0.4rem; row-gap: 0.5rem }
  .advice { font-size: 0.9rem }
}
