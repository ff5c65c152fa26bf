.sunlight {
  position: absolute;
  inset: 0;
  display: grid;
  grid-template: minmax(0, 1fr) / minmax(0, 640px) minmax(0, 360px);
  align-items: center;
  justify-content: center;
  overflow: hidden;
  background: #120e0c;
  animation: appear 0.9s 0.6s backwards;
}

.plaque { position: relative; padding: 0 24px; animation: arrive 1.2s 1.5s backwards }
.plaque p { margin: 0 0 10px }
.eyebrow { color: var(--faded); font-size: 0.8rem; letter-spacing: 0.2em; text-transform: uppercase }
h2 { margin: 0 0 16px; color: var(--gold); font: 500 2.3rem / 1.1 var(--font-heading); white-space: pre-wrap; overflow-wrap: anywhere; outline: none }
.words { color: #f4e8d2; font: 1.05rem / 1.6 var(--font-heading); letter-spacing: 0.05em }
.account { color: var(--faded); font: italic 1rem / 1.4 var(--font-heading) }
.news { min-height: 1.3em; color: #b4e695; font: 1rem / 1.3 var(--font-heading) }
.news[data-tone="wrong"] { color: #ffa79c }
.choices { display: flex; flex-wrap: wrap; gap: 8px; margin: 20px 0 12px }

/* A late tap that was meant for the table mustn't land on a button that can't be seen yet. */
@keyframes arrive {
  from { opacity: 0; pointer-events: none }
}

@media (max-width: 1000px) and (orientation: portrait) {
  .sunlight { grid-template: minmax(0, 1fr) auto / minmax(0, 1fr); padding-top: 44px }
  .plaque { padding: 0 16px 8px; text-align: center }
  .plaque p { margin-bottom: 4px }
  .choices { justify-content: center; margin-top: 10px }
}

@media (max-width: 760px), (max-height: 520px) {
  h2 { margin-bottom: 6px; font-size: 1.6rem }
  .words, .account { font-size: 0.85rem }
}
