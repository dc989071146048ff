.exhibit {
  container-type: inline-size;
  position: relative;
  display: flex;
  flex-direction: column;
  margin: 0;
  width: calc((100% - var(--gap) * (var(--columns) - 1)) / var(--columns) - 0.1px);
}

/* Each exhibit stands in an arched alcove, under its own lamp. */
.skeleton-row::before {
  content: "";
  position: absolute;
  inset: 0 3%;
  background: radial-gradient(ellipse 62% 85% at 50% 30%, #47705a, #22463c 60%, #112a25);
  border: 1px solid #8a6d3566;
  border-radius: 50% 50% 0 0 / 24% 24% 0 0;
  box-shadow: inset 0 0.4rem 1rem #0007;
}

.skeleton-row {
  position: relative;
  display: grid;
  grid-template-columns: repeat(3, minmax(0, 1fr));
  padding: 6% 4% 0;
}

.bone {
  position: relative;
  display: block;
  padding: 0;
  background: none;
  border-radius: 0.75rem;
  cursor: pointer;
  -webkit-user-select: none;
  user-select: none;
  -webkit-tap-highlight-color: transparent;
}

.bone :global(svg) { transition: translate 0.15s, filter 0.15s }

.bone :global(.tag) {
  position: absolute;
  left: 50%;
  bottom: 0;
  translate: -50% 78%;
  font-size: clamp(0.9rem, 0.55rem + 4cqi, 1.5rem);
  box-shadow: 0 2px 4px #0008;
}

@container (max-width: 9rem) {
  .bone :global(.tag) { padding-inline: 0.2em; font-size: 0.85rem; letter-spacing: -0.02em }
}

/* A piece that's on the move passes in front of the other exhibits. One that's gliding takes no
   presses, since it wouldn't stay under them. Its button takes them, down to its label's place. */
.piece { position: relative; display: block }
.piece.is-carried { translate: var(--x) var(--y); cursor: grabbing }
.piece.is-gliding { animation: glide 0.42s cubic-bezier(0.3, 0, 0.2, 1); pointer-events: none }
.bone:has(.is-gliding)::after { content: ""; position: absolute; inset: 100% 0 -1.1rem }
.exhibit:has(.is-gliding), .bone:has(.is-gliding) { z-index: 2 }
.exhibit:has(.is-carried), .bone:has(.is-carried) { z-index: 3 }
.is-carried :global(.ink-rod), .is-gliding :global(.ink-rod) { opacity: 0 }
.is-target .skeleton-row::before { filter: brightness(1.4); border-color: var(--brass) }

@media (forced-colors: active) { .is-target .skeleton-row::before { border: 4px solid Highlight } }

@keyframes glide { from { translate: var(--x) var(--y) } }

@media (hover: hover) {
  .bone:enabled:hover { --bone: #fffaf0 }
  .bone:enabled:hover :global(svg) { translate: 0 -2px }
}

.bone.head { --glow: #f5c55c }
.bone.middle { --glow: #a5d8cb }
.bone.tail { --glow: #f3ab9b }
.bone.is-offered { --bone: var(--glow) }

.bone:is([aria-pressed="true"], :has(.is-carried)):enabled { --bone: #fff; z-index: 3 }
.bone[aria-pressed="true"] :global(.tag) { outline: 3px solid white }

.bone:is([aria-pressed="true"], :has(.is-carried)):enabled :global(svg) {
  translate: 0 -6%;
  filter: drop-shadow(0 0 6px var(--glow));
}

/* The bodies sweep over the bones from nose to tail, one exhibit after another. */
.is-solved { --delay: calc(0.45s + var(--place) * 0.22s) }
.is-solved .bone { cursor: default; opacity: 1 }
.is-solved .bone :global(svg) { animation: fade 0.4s calc(var(--delay) + 0.6s) forwards }
.is-solved .bone :global(.tag) { z-index: 1 }
.is-solved .skeleton-row::before { animation: brighten 1s var(--delay) forwards }

.revived { position: absolute; inset: auto 4% 0; animation: flesh-out 0.9s var(--delay) backwards }

.revived :global(svg) {
  transform-origin: bottom;
  animation: breathe 3.2s calc(var(--delay) + 1s) ease-in-out infinite;
}

@keyframes fade { to { opacity: 0 } }
@keyframes brighten { to { filter: brightness(1.45) saturate(1.1) } }
@keyframes breathe { 50% { scale: 1.005 1.025 } }

@keyframes flesh-out {
  from { clip-path: inset(-30% 105% -10% -5%) }
  to { clip-path: inset(-30% -5% -10% -5%) }
}

@media (prefers-reduced-motion: reduce) {
  .revived, .revived :global(svg), .piece.is-gliding { animation: none }
  .is-solved .bone :global(svg) { animation: none; opacity: 0 }
}
