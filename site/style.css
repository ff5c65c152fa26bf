@import "stet/look";

@palette { color: #e9b44c; gray: warm }

:root {
  --font-heading: "Iowan Old Style", "Palatino Linotype", Palatino, Georgia, "DejaVu Serif", serif;
  --radius: 8px;
  --night: #171210;
  --ink: #21130d;
  --lead: #2c2a2e;
  --faded: #b8a58c;
  --gold: #f3cd7a;
}

/* Each position in a word has its own color of glass. */
.tint-1 { --tint: #f4675f }
.tint-2 { --tint: #fa9b3d }
.tint-3 { --tint: #f5d33f }
.tint-4 { --tint: #7ccb57 }
.tint-5 { --tint: #36c3b8 }
.tint-6 { --tint: #5b9ef5 }
.tint-7 { --tint: #a685f5 }
.tint-8 { --tint: #f083c8 }

body { background: var(--night) }

.page { position: relative; display: flex; flex-direction: column; height: 100dvh; min-height: 340px; background: var(--night); outline: none }

.masthead { z-index: 1; display: flex; align-items: center; gap: 6px; padding: 10px 20px }
.masthead hgroup { display: block; min-width: 0; margin-right: auto }
.masthead p { margin: 0; color: var(--faded); font-size: 0.72rem; letter-spacing: 0.16em; text-transform: uppercase; white-space: nowrap }
.masthead h1 { max-height: 4.6em; margin: 0; overflow: clip; overflow-clip-margin: 4px; color: var(--gold); font-size: 1.55rem; font-weight: 500; line-height: 1.15; white-space: pre-wrap; overflow-wrap: anywhere }
.masthead button { flex: none }

dialog.confirm { white-space: pre-wrap; overflow-wrap: anywhere }

form { gap: 10px; margin: 0 }
.refusal { min-height: 1.3em; max-height: 6.5em; margin: 0; overflow-y: auto; color: #ffa79c; font: 1rem / 1.3 var(--font-heading); overflow-wrap: anywhere }

main { display: flex; flex: 1; min-height: 0 }

.masthead [aria-pressed="true"]:not(:hover) { background: none }

.workshop {
  display: grid;
  flex: 1;
  grid-template: "table side" minmax(0, 1fr) "tools side" auto / minmax(0, 1fr) clamp(250px, 30vw, 410px);
  gap: 10px 18px;
  min-width: 0;
  padding: 0 20px 14px;
}

.workshop aside { display: flex; flex-direction: column; grid-area: side; gap: 12px; min-height: 0 }

@keyframes appear {
  from { opacity: 0 }
}

@media (max-width: 1000px) and (orientation: portrait) {
  .masthead { gap: 0; padding: 6px 10px }
  .masthead h1 { font-size: 1.25rem }
  .workshop { grid-template: "table" minmax(0, 1fr) "tools" auto "side" auto / minmax(0, 1fr); gap: 6px; padding: 0 6px 6px }
  .workshop aside { gap: 4px }
}

@media (max-height: 520px) and (orientation: landscape) {
  .masthead { padding-block: 2px }
  .masthead p { display: none }
  .workshop { grid-template-columns: minmax(0, 1fr) 42vw; gap: 2px 10px; padding: 0 10px 4px }
}

/* A long title takes the room of the page's name too, so that it takes none from the table. */
@media (max-width: 640px) {
  .masthead .long-title p { display: none }
  .masthead .long-title h1 { font-size: 0.9rem }
}

@media (max-width: 440px) {
  .masthead button span { display: none }
}

@media (prefers-reduced-motion: reduce) {
  *, ::before, ::after { animation: none !important; transition: none !important }
}
