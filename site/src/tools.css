.tools { display: flex; flex-direction: column; align-items: center; grid-area: tools; gap: 6px; container-type: inline-size }

/* The remark keeps room for a hint's longest, so that the table above doesn't resize as it changes.
   It grows for one that's longer still. */
.remark { display: grid; place-items: center; min-height: 1.7em; margin: 0; color: #e6d8c2; font: 1.05rem / 1.2 var(--font-heading); text-align: center; overflow-wrap: anywhere }
.remark[data-tone="good"] { color: #b4e695 }
.remark[data-tone="wrong"] { color: #ffa79c }
.remark[data-tone="hint"] { color: var(--gold) }

.buttons { display: flex; justify-content: center; gap: 6px; width: 100% }

.tally { flex: none; padding: 0 4px; color: var(--faded) }
.tally p { display: flex; justify-content: space-between; margin: 0; font: italic 1rem var(--font-heading) }
.tally ul { display: flex; flex-wrap: wrap; gap: 2px 14px; margin: 6px 0 0; padding: 0; list-style: none }
.tally li { margin: 0; color: var(--gold); font: 0.9rem var(--font-heading); letter-spacing: 0.06em }

@media (max-width: 1000px) {
  .tools { gap: 2px }
  .remark { min-height: 2.5em; font-size: 0.9rem }
  .buttons { gap: 3px }
  .buttons button { flex: 1; flex-direction: column; gap: 1px; max-width: 90px; height: 44px; padding: 0; font-size: 0.72rem }
  .tally p { font-size: 0.85rem }
  .tally ul { display: none }
}

@container (max-width: 58rem) {
  .remark { min-height: 2.5em }
}

@container (max-width: 27rem) {
  .remark { min-height: 3.7em }
}
