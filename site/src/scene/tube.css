.tube { fill: none; stroke-linejoin: round }
.steel { --tone: #aeb8c2 }
.red_tape { --tone: var(--red-end) }
.pencil { --tone: #000 }
.scraped { --tone: #ff7a1a }

.rim { stroke: color-mix(in srgb, var(--tone), black 55%) }
.body { stroke: var(--tone) }
.glint { stroke: color-mix(in srgb, var(--tone), white 35%) }
.steel .glint { stroke: #f4f8fb }
