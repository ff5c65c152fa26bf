.panel { display: block; width: min(640px, 100vw - 16px); max-width: none; background: #1f1815; box-shadow: 0 0 0 1px #4d3d30, 0 30px 80px #000 }
.wide-panel { width: min(960px, 100vw - 16px) }
.heading { display: flex; align-items: center; justify-content: space-between; margin-bottom: 8px }
h2 { margin: 0; color: var(--gold); font: 500 1.6rem var(--font-heading) }
