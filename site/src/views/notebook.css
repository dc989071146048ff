.notebook {
  position: relative;
  padding: 1.1rem 1.1rem 1rem 1.9rem;
  color: var(--ink);
  background:
    linear-gradient(90deg, #6b4a2a 0.55rem, #0003 0.55rem, transparent 1.3rem),
    radial-gradient(circle at 88% 3.2rem, transparent 2rem, #8a5a2018 2.1rem 2.35rem, transparent 2.45rem),
    radial-gradient(at 50% 40%, var(--paper) 55%, #e4d0a2);
  border-radius: 3px 10px 10px 3px;
  box-shadow: 3px 3px 0 #cdb887, 5px 5px 0 #a8925f, 0 0.8rem 1.6rem #0008;
}

h2 { margin: 0 0 0.3rem; font-size: 1.5rem; font-style: italic }

.notes { margin: 0; padding: 0; list-style: none }

.note {
  display: grid;
  grid-template-columns: 1fr auto;
  gap: 0 0.6rem;
  margin: 0;
  padding: 0.4rem 0 0.5rem;
  border-top: 1px solid #7c623855;
}

.note small { font-size: 0.75rem; font-style: italic; color: var(--pencil) }
.is-crowded .note:not(.telegram) small { display: none }
.note p { grid-column: 1; align-self: center; margin: 0; font-size: 1.02rem; line-height: 1.45 }
.note em { font-style: normal; font-weight: 700 }
.mention { white-space: nowrap }

.verdict {
  display: grid;
  grid-area: 1 / 2 / 3;
  place-items: center;
  align-self: center;
  width: 1.7rem;
  height: 1.7rem;
  color: #a52e1c;
  border: 2px solid;
  border-radius: 50%;
  rotate: -8deg;
  transition: background 0.25s, rotate 0.25s;
}

.verdict :global(svg) { stroke-width: 3.5 }
.agrees .verdict { color: var(--paper); background: #2c6b3c; border-color: #2c6b3c; rotate: 4deg }

.note.telegram {
  margin: 0.3rem -0.4rem;
  padding-inline: 0.4rem;
  background: #fbf3b9;
  border: 0;
  box-shadow: 0 1px 3px #0005;
  rotate: -0.6deg;
  animation: arrive 0.35s ease-out;
}

.telegram small { font-style: normal; letter-spacing: 0.08em; text-transform: uppercase }

@keyframes arrive { from { opacity: 0; translate: 2rem 0 } }

@media (prefers-reduced-motion: reduce) { .note.telegram { animation: none } }

/* On the worksheet, as many notes as possible stay in view. */
.is-compact { padding: 0.5rem 0.6rem 0.3rem 1.4rem; box-shadow: none }
.is-compact h2 { font-size: 1.1rem }
.is-compact .note { padding-block: 0.2rem }
.is-compact .note:not(.telegram) small { display: none }
.is-compact .note p { font-size: 0.92rem; line-height: 1.3 }

/* On a phone, the notes have to share the screen with the skeletons. */
@media (max-width: 52rem) {
  .notebook { padding: 0.5rem 0.7rem 0.4rem 1.4rem }
  h2 { font-size: 1.1rem }
  .note { padding-block: 0.3rem }
  .note:not(.telegram) small { display: none }
  .note p { font-size: 0.92rem }
}
