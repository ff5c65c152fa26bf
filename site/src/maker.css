form { gap: 10px; margin: 0 }
textarea { max-height: 9em }
small { margin: 0; color: var(--faded) }
.refusal { min-height: 1.3em; max-height: 6.5em; margin: 0; overflow-y: auto; color: #ffa79c; font: 1rem / 1.3 var(--font-heading); overflow-wrap: anywhere }
