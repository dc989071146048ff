svg { display: block; width: 100%; height: auto; overflow: visible; pointer-events: none }
path { stroke-linejoin: round; stroke-linecap: round }

.ink-bone { fill: var(--bone, #f1e4c3); stroke: #4a3a22; stroke-width: 1 }
.ink-far_bone { fill: #a99b78; stroke: #3a2f1d; stroke-width: 1 }
.ink-socket { fill: #2b2415 }
.ink-rod { stroke: #8a6d35; stroke-width: 1.4 }

.beast { --line: #241a12; --shade: color-mix(in oklab, var(--skin) 72%, #1c1030) }
.beast path { stroke: var(--line); stroke-width: 1.8 }

.beast .ink-outline { fill: var(--line); stroke-width: 4 }
.beast .ink-skin { fill: var(--skin); stroke: none }
.beast .ink-far_skin { fill: var(--shade); stroke: none }
.beast .ink-belly { fill: color-mix(in oklab, var(--skin) 45%, #fff6dc); stroke: none }
.beast .ink-spot { fill: var(--shade); stroke: none; opacity: 0.6 }
.beast .ink-glint { fill: white; stroke: none }
.beast .ink-black { fill: var(--line); stroke-width: 0.6 }
.ink-dark_skin { fill: var(--shade) }
.ink-trim { fill: var(--trim) }
.ink-crease { fill: none }
.ink-white { fill: #fffaf0 }
.ink-red { fill: #d9382e }
.ink-green { fill: #63b544 }
.ink-blue { fill: #6cc3ec; fill-opacity: 0.85 }
.ink-gold { fill: #f7c843 }
.ink-wood { fill: #b57a3e }
.ink-steel { fill: #b7c1ca }

.skin-red { --skin: #e8604c; --trim: #ffd27a }
.skin-orange { --skin: #f49a3f; --trim: #d8483a }
.skin-yellow { --skin: #f6d04d; --trim: #ef8434 }
.skin-green { --skin: #8cc656; --trim: #f4a93c }
.skin-teal { --skin: #4fc4b4; --trim: #f58b74 }
.skin-blue { --skin: #6aa5ea; --trim: #f8dc6c }
.skin-purple { --skin: #b083dc; --trim: #9be0a8 }
.skin-pink { --skin: #f6a3b4; --trim: #b878d8 }
.skin-brown { --skin: #bf8853; --trim: #f0dcae }
.skin-gray { --skin: #a6b0bb; --trim: #e8845a }
.skin-white { --skin: #f3eee2; --trim: #84c2ea }
