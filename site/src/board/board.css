.tracks { display: grid; grid-template-columns: 9.5rem minmax(0, 1fr) }
.tracks > :global(.track), .track-label { border-top: 1px solid var(--border) }

.ruler { grid-column: -2; display: flex; font-size: .72rem; color: var(--muted-foreground) }
.ruler > span { flex: 1; padding: 0 0 4px 4px; border-left: 1px solid var(--hairline) }

.track-label { display: grid; align-content: start; padding: 10px 8px 4px 0; line-height: 1.25; overflow-wrap: anywhere }
.track-label small { font-size: .72rem; color: var(--muted-foreground) }

@media (max-width: 700px) {
  .tracks { grid-template-columns: minmax(0, 1fr) }
}
