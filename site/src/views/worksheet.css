/* The words and the notes scroll by themselves, so that neither takes the other out of view. */
.worksheet {
  display: grid;
  flex: 1;
  grid-template:
    "words evidence" minmax(0, 1fr)
    "actions evidence" auto
    / minmax(0, 1fr) min(19rem, 44%);
  gap: 0.5rem 0.8rem;
  min-height: 0;
}

.evidence, .words { position: relative; overflow-y: auto; overscroll-behavior: contain }
.evidence { grid-area: evidence; overflow-x: hidden }
.words { grid-area: words; scroll-padding-top: 2.5rem }
.words > p { margin: 0 0 0.2rem; font-style: italic; color: var(--pencil) }

/* A reason appears above the buttons, so that it moves neither them nor the words. */
.actions {
  display: flex;
  flex-direction: column-reverse;
  grid-area: actions;
  padding-top: 0.5rem;
  border-top: 3px double #8a6d35;
}

.buttons { display: flex; flex-wrap: wrap; gap: 0.5rem }
.buttons button { color: var(--ink); background: #7c62381f; border: 1px solid #8a6d35 }
.buttons button:enabled:hover { background: #7c623844 }

.heads {
  --least: 8.6rem;
  display: grid;
  grid-template-columns: repeat(auto-fit, minmax(var(--least), 1fr));
  gap: 0.5rem;
}

.has-long-words { --least: 11rem }

header {
  position: sticky;
  top: 0;
  z-index: 1;
  display: flex;
  align-items: baseline;
  gap: 0.5rem;
  padding-block: 0.3rem;
  background: var(--paper);
  border-bottom: 1px solid var(--pencil);
}

h3 { margin: 0; font-size: 1.15rem }
ul { margin: 0; padding: 0; list-style: none }

.word {
  position: relative;
  display: flex;
  flex-wrap: wrap;
  align-items: center;
  margin: 0;
  padding: 0.15rem 0;
  border-bottom: 1px solid #7c623840;
}

small { padding-left: 0.35rem; line-height: 1.15; font-style: italic; color: var(--pencil) }

.chunks {
  position: relative;
  display: flex;
  gap: 1px;
  padding: 4px;
  font-size: 0.87rem;
}

.chunks :global(.tag) { min-width: 1.2em; padding-inline: 0.2em; letter-spacing: 0 }

/* Each state has a shape of its own: a ring, a line through the word, or dashes around its chunks.
   None changes the word's size, so a mark never moves the rows. A line is only there when it's
   meant to show, since forced colors would paint a transparent one. */
.is-circled .chunks::before { content: ""; position: absolute; inset: 0; border: 2px solid var(--ink); border-radius: 1rem }
.is-crossed .chunks::after { content: ""; position: absolute; inset: 50% 2px auto; border-top: 2px solid var(--ink); rotate: -5deg }
.is-crossed :global(.tag), .is-dimmed :global(.tag) { color: var(--pencil); background: none }
.is-dimmed :global(.tag) { box-shadow: none; outline: 1px dashed; outline-offset: -1px }

.marks { display: flex; order: -1 }

.marks button {
  display: grid;
  place-items: center;
  width: 1.65rem;
  height: 1.65rem;
  min-height: 0;
  padding: 0;
  color: var(--pencil);
  border-radius: 4px;
  outline-offset: -2px;
  touch-action: manipulation;
}

.marks button[aria-pressed="true"] { color: var(--paper); background: var(--ink) }

@media (hover: hover) {
  .marks button[aria-pressed="false"]:enabled:hover { background: #7c623833 }
}

@media (pointer: coarse), (max-width: 52rem) {
  .heads { --least: 10.2rem }
  .has-long-words { --least: 13rem }
  .marks button { width: 2.4rem; height: 2.4rem }
}

@media (max-width: 52rem) and (orientation: portrait) {
  .worksheet { grid-template: "evidence" fit-content(32%) "words" minmax(8rem, 1fr) "actions" auto / minmax(0, 1fr) }
}

/* A low window has no room for a reason under the words, so it goes under the notes. The last row
   is only as high as the buttons. */
@media (max-height: 30rem) and (orientation: landscape) {
  .worksheet {
    grid-template-areas: "words evidence" "words reason" "actions reason";
    grid-template-rows: minmax(0, 1fr) auto fit-content(0);
  }

  .worksheet:not(:has(:global(.reason))) .evidence { grid-row: 1 / -1 }
  .actions { display: contents }
  .buttons { grid-area: actions }
  .buttons button { padding-inline: 0.5rem }
  [role="status"] { grid-area: reason; align-self: end; min-height: 0 }
  [role="status"] :global(.reason) { margin: 0 }
}
