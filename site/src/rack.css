#rack {
  overflow-y: auto;
  border-radius: 12px;
  background: linear-gradient(#2b211b, #211915);
  box-shadow: inset 0 2px 10px rgb(0 0 0 / 50%), 0 0 0 1px #43342a;
  outline: none;
}

#rack.receiving { box-shadow: 0 0 0 2px var(--gold) }

/* It keeps its room, so that the table doesn't shift while the sun comes through. */
#rack.finished { visibility: hidden }

/* These signs take no room, so that showing one doesn't change how far the rack scrolls. */
.more { position: sticky; z-index: 1; display: flex; justify-content: center; height: 0; margin: 0; pointer-events: none }
.more.above { top: 3px; align-items: flex-start }
.more.below { bottom: 3px; align-items: flex-end }
.more span { padding: 0 10px; border-radius: 10px; background: var(--gold); box-shadow: 0 0 6px 2px var(--night); color: var(--ink); font-size: 0.75rem }

.shelves { --slot: clamp(40px, 6.4vh, 54px); display: flex; flex-direction: column; gap: 6px; padding: 12px }
.shelves.crowded { --slot: clamp(36px, 5.3vh, 50px); gap: 4px }

.shelf { display: flex; align-items: flex-start; gap: 4px; padding-bottom: 6px; border-bottom: 2px solid #17110e }
.shelf:last-child { padding-bottom: 0; border: 0 }
.shelf-name { flex: none; width: 32px; color: var(--faded); font: italic 0.9rem / var(--slot) var(--font-heading) }
.crossings { flex-direction: column }
.crossings .shelf-name { line-height: 1.4 }
.slots { display: flex; flex-wrap: wrap; gap: 3px }
.slot { width: var(--slot); height: var(--slot); border-radius: 5px; background: rgb(0 0 0 / 22%) }

.loose { display: block; width: 100%; height: 100%; min-height: 0; padding: 0; cursor: grab; touch-action: none; transition: translate 0.12s }
.loose.lifted { opacity: 0.2 }
.loose svg { display: block; width: 100%; height: 100% }

/* Where there's more to see, the browser scrolls for a finger that sets off up or down, and calls off
   its drag. A swipe past the top mustn't reload the page. */
.scrolls { overscroll-behavior-y: contain }
.scrolls .loose { touch-action: pan-y }

@media (hover: hover) {
  .loose:hover { translate: 0 -2px; filter: brightness(1.08) }
}

/* Shelves that are too tall for a small screen run together, and the colors tell them apart. */
@media (max-width: 1200px) and (max-height: 900px) {
  .shelves.tall { flex-flow: row wrap; justify-content: center; gap: 3px }
  .tall .shelf, .tall .slots { display: contents }
  .tall .shelf-name { display: none }
}

/* On a phone they always do. */
@media (max-width: 1000px) and (orientation: portrait), (max-height: 520px) {
  .shelves, .shelves.crowded, .shelves.tall { --slot: clamp(44px, 8vmin, 60px); flex-flow: row wrap; justify-content: center; gap: 1px; padding: 5px }
  .shelves.crowded { --slot: clamp(35px, 6.5vmin, 56px) }
  .shelf, .slots { display: contents }
  .shelf-name { display: none }
}

/* Only a window of the player's own has so many panes, which would leave a narrow phone no table. */
@media (max-width: 400px) {
  .shelves.crowded.packed { --slot: 32px }
}
