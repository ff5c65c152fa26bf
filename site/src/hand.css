.carried {
  position: fixed;
  inset: 0;
  z-index: 10;
  width: 100%;
  height: 100%;
  opacity: 0.92;
  filter: drop-shadow(0 6px 6px rgb(30 15 5 / 45%));
  pointer-events: none;
}

.landing { fill: rgb(29 95 208 / 20%); stroke: #1d5fd0; stroke-width: 2 }
.landing.blocked { fill: rgb(179 32 44 / 30%); stroke: #b3202c }
