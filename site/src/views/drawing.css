svg { display: block; width: 100%; height: auto; overflow: visible; pointer-events: none }
path { stroke-linejoin: round; stroke-linecap: round }

.ink-bone { fill: var(--bone, #f1e4c3); stroke: #4a3a22; stroke-width: 1 }
.ink-far_bone { fill: #a99b78; stroke: #3a2f1d; stroke-width: 1 }
.ink-socket { fill: #2b2415 }
.ink-rod { stroke: #8a6d35; stroke-width: 1.4 }
