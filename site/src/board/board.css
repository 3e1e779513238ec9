.board { display: grid; grid-template-columns: minmax(0, 1fr); gap: 12px 16px; align-items: start }

@media (min-width: 901px) {
  .board { grid-template: auto 1fr / 19.5rem minmax(0, 1fr) }
  .days { grid-area: 1 / 2 / 3 }
}

.days { display: grid; grid-template-columns: minmax(0, 1fr); gap: 12px }

.sheet > header { display: flex; flex-wrap: wrap; align-items: center; justify-content: space-between; gap: 8px; margin-bottom: 10px }
.hint { flex-basis: 100% }
.hint b { color: var(--foreground) }

.tracks { display: grid; grid-template-columns: 9.5rem minmax(0, 1fr) }
.tracks > :global(.track), .track-label { border-top: 1px solid var(--border) }

.ruler { position: sticky; top: 0; z-index: 1; background: var(--card); grid-column: -2; display: flex; font-size: .72rem; color: var(--muted-foreground) }
.ruler > span { flex: 1; padding: 0 0 4px 4px; border-left: 1px solid var(--hairline) }

.track-label { display: grid; align-content: start; padding: 10px 8px 4px 0; line-height: 1.25; overflow-wrap: anywhere }
.track-label button { justify-self: start; font-weight: 600; color: inherit; text-align: start; white-space: normal; text-decoration: underline dotted var(--muted-foreground) }
.track-label small { font-size: .72rem; color: var(--muted-foreground) }

.legend {
  display: flex; flex-wrap: wrap; gap: 4px 16px; margin: 0; padding: 10px 0 0;
  border-top: 1px solid var(--border); font-size: .78rem; color: var(--muted-foreground);
}
.legend li { display: flex; align-items: center; gap: 6px; margin: 0 }
.legend i { width: 20px; height: 13px; border-radius: 3px }
.key-regular { background: var(--ink-deep) }
.key-awarded { background: var(--ink-wash); border: 1px solid var(--ink) }
.key-fixed { background: var(--ink-wash); border: 2px solid var(--ink-text) }
.key-asked { border: 1px dashed var(--ink) }

@media (max-width: 700px) {
  .tracks { grid-template-columns: minmax(0, 1fr) }
}
