.frame {
  position: relative;
  min-height: 0;
  padding: clamp(5px, 1vw, 12px);
  border-radius: 16px;
  background: linear-gradient(160deg, #6b4a30, #3f2b1c);
  box-shadow: inset 0 1px 0 rgb(255 220 170 / 30%), 0 0 70px rgb(255 226 170 / 13%);
}

#table {
  position: relative;
  height: 100%;
  overflow: hidden;
  border-radius: 8px;
  background: radial-gradient(ellipse at 50% 45%, #fffdf6 25%, #f7eed8 70%, #e7d7b4);
  box-shadow: inset 0 0 14px rgb(90 55 20 / 45%);
  outline: none;
  touch-action: none;
  user-select: none;
}

#table > svg { position: absolute; width: 100%; height: 100% }
.surface { transition: transform 0.35s ease }
.square { fill: none; stroke: rgb(120 90 50 / 20%); stroke-width: 2 }
.squares { fill: url(#squares) }

.chalk rect { fill: var(--tint); fill-opacity: 0.16; stroke: var(--tint); stroke-width: 2; stroke-dasharray: 5 4 }
.chalk text { fill: #7d6a50; font: italic 22px var(--font-heading); text-anchor: middle }

.pane { cursor: grab; opacity: 0.8; transition: transform 0.16s ease-out, opacity 0.4s }
.pane.in-word { opacity: 1 }

.lead, .word-lead { fill: none; stroke: var(--lead); stroke-width: 5; stroke-linecap: round; pointer-events: none }
.word-lead { stroke-dasharray: 1 1; animation: solder 0.6s ease-out }
.clash { pointer-events: none }
.clash circle { fill: #b3202c; stroke: #fff; stroke-width: 1.5 }
.clash path { stroke: #fff; stroke-width: 2; stroke-linecap: round }

.cursor { pointer-events: none; transition: transform 0.12s ease-out }
.cursor rect { fill: none; stroke: #1d5fd0; stroke-width: 3.5 }
.cursor path { fill: #1d5fd0; stroke: #fff; stroke-width: 1 }

@keyframes solder {
  from { stroke-dashoffset: 1 }
}
