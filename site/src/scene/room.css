/* Each thing has one color, and its faces are lighter and darker shades of that. */
.wall { --tone: #c3bba9 }
.box { --tone: #aab4be }
.panel { --tone: #66737f }
.heater { --tone: #a9573f }
.window { --tone: #f1ede3 }
.duct { --tone: #7f93a3 }
.column { --tone: #8f8c86 }

.front { fill: var(--tone) }
.bright { fill: color-mix(in srgb, var(--tone), white 30%) }
.flank { fill: color-mix(in srgb, var(--tone), black 25%) }
.recess { fill: color-mix(in srgb, var(--tone), black 55%) }
.seam { fill: none; stroke: color-mix(in srgb, var(--tone), black 25%); stroke-width: 0.12 }

.connector { stroke: #59616a }
.floor { fill: #4b4e52 }
.mortar { fill: none; stroke: #a39b8a; stroke-width: 0.3 }
.shadows { opacity: 0.25; filter: blur(2px) }
