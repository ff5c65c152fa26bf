.chalk rect { fill: var(--tint); fill-opacity: 0.16; stroke: var(--tint); stroke-width: 2; stroke-dasharray: 5 4 }
.chalk text { fill: #7d6a50; font: italic 22px var(--font-heading); text-anchor: middle }

.pane { cursor: grab; opacity: 0.8; transition: opacity 0.3s }
.pane.hinted { transition: transform 0.3s ease-out, opacity 0.3s }
.pane.in-word { opacity: 1 }
.pane.lifted { opacity: 0.2; transition: none }

.lead, .word-lead { fill: none; stroke: var(--lead); stroke-width: 5; stroke-linecap: round; pointer-events: none }
.word-lead { stroke-dasharray: 1 1; animation: solder 0.6s ease-out }
.clash { pointer-events: none }
.clash circle { fill: #b3202c; stroke: #fff; stroke-width: 1.5 }
.clash path { stroke: #fff; stroke-width: 2; stroke-linecap: round }

.cursor { pointer-events: none; transition: transform 0.12s ease-out }
.cursor rect { fill: none; stroke: #1d5fd0; stroke-width: 3.5 }
.cursor path { fill: #1d5fd0; stroke: #fff; stroke-width: 1 }

.hint-glow {
  fill: none;
  stroke: #ffc21f;
  stroke-width: 5;
  filter: drop-shadow(0 0 7px #ffb300);
  transform-box: fill-box;
  transform-origin: center;
  animation: home-in 0.6s ease-out;
  pointer-events: none;
}

@keyframes home-in {
  from { opacity: 0; transform: scale(2.4) }
}

@keyframes solder {
  from { stroke-dashoffset: 1 }
}
