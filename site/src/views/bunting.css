.bunting { display: block; width: 100%; aspect-ratio: 810 / 66; min-height: 2.75rem }
.bunting g { fill: var(--group) }
