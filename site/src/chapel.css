.lead-in { display: flex; flex-wrap: wrap; align-items: center; justify-content: space-between; gap: 6px 12px; margin-bottom: 10px }
.count, .no-bays { margin: 0; color: var(--faded); font: italic 1rem var(--font-heading) }
h3 { margin: 18px 0 8px; color: var(--gold); font: 500 1.25rem var(--font-heading); outline: none }
.bays { display: grid; grid-template-columns: repeat(6, minmax(0, 1fr)); gap: 8px; margin: 0; padding: 0; list-style: none }
.bays li { margin: 0 }

/* These bays are wide enough for Rename beside Remove. */
.bays.yours { grid-template-columns: repeat(auto-fill, minmax(125px, 1fr)) }
.yours li { display: grid; grid-template: 1fr auto / minmax(0, 1fr); gap: 2px }
.upkeep { display: flex; flex-wrap: wrap }
.upkeep button { flex: 1; padding-inline: 2px }

.bay { display: flex; flex-direction: column; align-items: center; gap: 0; width: 100%; height: 100%; padding: 10px 4px; border-radius: 10px; text-align: center }
.bay:hover { background: rgb(255 230 190 / 7%) }
.bay[aria-current="true"] { box-shadow: inset 0 0 0 1px var(--gold) }
.bay svg { width: 80%; height: auto; margin-bottom: 6px }
.bay.lit svg { filter: drop-shadow(0 0 12px rgb(255 200 120 / 40%)) }
.bay span { max-width: 100%; white-space: pre-wrap; overflow-wrap: anywhere; color: #f4e8d2; font: 0.95rem / 1.25 var(--font-heading) }
.bay small { color: var(--faded) }
.bay.lit small { color: var(--gold) }

@media (max-width: 640px) {
  .bays { grid-template-columns: repeat(3, minmax(0, 1fr)); gap: 2px }
  .bay span { font-size: 0.85rem }
}
