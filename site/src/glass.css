.definitions { position: absolute; width: 0; height: 0 }
.tint { fill: var(--tint) }
.sheen { fill: url(#sheen); stroke: rgb(30 18 12 / 55%); stroke-width: 1 }
.streak { fill: none; stroke: rgb(255 255 255 / 14%); stroke-width: 7 }
.bubble { fill: rgb(255 255 255 / 45%) }
.letter, .number, .arrow { fill: var(--ink); text-anchor: middle; font-weight: 700 }
.letter { font-family: var(--font-heading); font-size: 32px }
.letter.broad { transform: translateX(6px) scaleX(0.8) }
.number { font-family: var(--font-sans); font-size: 16px }
