textarea { max-height: 9em }
small { margin: 0; color: var(--faded) }
