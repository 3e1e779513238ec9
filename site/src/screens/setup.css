ul { margin: 10px 0; padding: 0 }
li { display: flex; align-items: center; gap: 14px; margin: 0; padding: 4px 0; border-top: 1px solid var(--border) }
.pitches li { padding: 12px 0 }

.about { display: grid; grid-template-columns: minmax(0, 1fr); flex: 1; gap: 2px; min-width: 0; overflow-wrap: anywhere }
.about .row { flex-wrap: wrap; gap: 4px }
.badge { max-width: 100%; height: auto; white-space: normal }

svg { flex: none; width: clamp(4.5rem, 12vw, 7.5rem) }
rect { fill: var(--hairline) }
rect.lit { fill: var(--busy) }
