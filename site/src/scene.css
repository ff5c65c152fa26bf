.scene { position: relative; height: 100% }
.scene > svg { position: absolute; width: 100%; height: 100%; overflow: visible }
.wall { fill: url(#ashlar) }
.floor { fill: #1b1512 }
.joint { fill: none; stroke: rgb(255 220 170 / 7%); stroke-width: 2 }
.sill { fill: #5a4c40 }

/* The window hangs dark for a moment, and then the sun comes out. */
.glazing { animation: kindle 2s 1.3s ease-in-out backwards }
.sunlit { mix-blend-mode: screen; animation: appear 2.4s 1.7s ease-in-out backwards }

.halo { fill: url(#halo) }
.patches { filter: blur(2.5px) }
.patches polygon { fill: var(--tint); fill-opacity: 0.78 }
.patches .wash { fill: #3556c8; fill-opacity: 0.3 }
.beams polygon { fill: var(--tint); fill-opacity: 0.15 }
.shafts { filter: blur(5px) }
.shafts path { fill: url(#shaft); opacity: 0.34 }
.motes { will-change: opacity; animation: appear 2.4s 2s backwards }
.motes circle { fill: #fff3cf; opacity: 0.6; animation: drift 11s linear infinite }

@keyframes kindle {
  from { filter: brightness(0.3) saturate(0.5) }
  70% { filter: brightness(1.3) saturate(1.1) }
}

@keyframes drift {
  from { opacity: 0; translate: 0 0 }
  50% { opacity: 0.8 }
  to { opacity: 0; translate: -34px 46px }
}
