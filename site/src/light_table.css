.frame {
  position: relative;
  min-height: 0;
  padding: clamp(5px, 1vw, 12px);
  border-radius: 16px;
  background: linear-gradient(160deg, #6b4a30, #3f2b1c);
  box-shadow: inset 0 1px 0 rgb(255 220 170 / 30%), 0 0 70px rgb(255 226 170 / 13%);
}

#table {
  position: relative;
  height: 100%;
  overflow: hidden;
  border-radius: 8px;
  background: radial-gradient(ellipse at 50% 45%, #fffdf6 25%, #f7eed8 70%, #e7d7b4);
  box-shadow: inset 0 0 14px rgb(90 55 20 / 45%);
  outline: none;
  touch-action: none;
  user-select: none;
}

.frame:has(#table:focus-visible) { outline: 2px solid var(--gold) }
#table > svg { position: absolute; width: 100%; height: 100% }
.carrying { cursor: grabbing }
.gliding { transition: transform 0.35s ease }
.square { fill: none; stroke: rgb(120 90 50 / 20%); stroke-width: 2 }
.origin { fill: rgb(120 90 50 / 5%) }
.squares { fill: url(#squares) }

.show-all { position: absolute; top: 22px; right: 22px; background: var(--night) }
