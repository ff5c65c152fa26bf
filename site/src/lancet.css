.definitions { position: absolute; width: 0; height: 0 }

.stonework { fill: #100c0a; stroke: #4d4137; stroke-width: 30; stroke-linejoin: round }
.rim { fill: none; stroke: #15110f; stroke-width: 6; stroke-linejoin: round }
.boards { fill: url(#boards) }
.quarries { fill: url(#quarries) }
.daylight { fill: url(#daylight) }

.quarry { stroke: #0d1024; stroke-width: 1.6 }
.shade-0 { fill: #1f3f9e }
.shade-1 { fill: #1a3284 }
.shade-2 { fill: #2750b4 }
.shade-3 { fill: #33308f }
.shade-4 { fill: #1b5596 }

.border-lead, .border-glass { fill: none; stroke-linejoin: round }
.border-lead { stroke: #15110f; stroke-width: 17 }
.border-glass { stroke-width: 10 }
.ruby { stroke: #d3303c; stroke-dasharray: 1.8 1.2 }
.amber { stroke: #ffcf5c; stroke-dasharray: 0.8 2.2; stroke-dashoffset: -2 }

.rose-ground, .petal, .bead { stroke: #15110f; stroke-width: 4; stroke-linejoin: round }
.rose-ground { fill: #5a1f6e }
.petal { fill: var(--tint) }
.bead { fill: #fff0b8 }
.rose-light { fill: url(#sheen) }

.came { fill: none; stroke: #15110f; stroke-width: 6; stroke-linejoin: round }
