.track { position: relative; padding: 8px 0 5px; user-select: none; cursor: crosshair; touch-action: pan-y pinch-zoom }
.backdrop, .lane, .sketch { pointer-events: none }

.sketch {
  position: absolute; top: 2px; bottom: 2px; display: flex; align-items: center; justify-content: center;
  border: 2px solid var(--foreground); border-radius: 6px; background: color-mix(in srgb, var(--card) 55%, transparent);
}
.sketch b { padding: 1px 6px; border-radius: 4px; background: var(--foreground); color: var(--background); font-size: .8rem; white-space: nowrap }

.backdrop { position: absolute; inset: 0; display: flex }
.backdrop i { flex: 1; border-left: 1px solid var(--hairline) }

.lane { position: relative; height: 22px; margin-top: 2px }
.lane.worked { height: 42px; margin-top: 0 }

.piece {
  position: absolute; top: 0; height: 100%; min-height: 0;
  display: flex; align-items: center; justify-content: start; gap: 0 6px; padding: 0 8px;
  overflow: hidden; white-space: nowrap; cursor: pointer; pointer-events: auto;
  border: 1px dashed var(--ink); border-radius: 5px;
  background: var(--card); color: var(--ink-text);
  font-size: .75rem; line-height: 1.2;
}
.piece:hover { box-shadow: 0 0 0 2px var(--ink) }
.piece > * { max-width: 100%; overflow: hidden; text-overflow: ellipsis }
.piece b { flex: none }
.piece small { font-size: .72rem; color: inherit }
.piece :global(svg) { display: inline; width: 12px; height: 12px; margin-right: 4px; vertical-align: -1px }

.worked .piece {
  flex-direction: column; align-items: start; justify-content: center;
  border-style: solid; font-size: .88rem;
}
.piece.is-awarded { background: var(--ink-wash) }
.piece.is-fixed { background: var(--ink-wash); border-width: 2px; border-color: var(--ink-text) }
.piece.is-regular { background: var(--ink-deep); border-color: var(--ink-deep); color: white }
.piece.is-refused b { text-decoration: line-through }
.piece.is-released, .piece.is-handed_back, .piece.is-away { border-style: dotted }

@media (max-width: 700px) {
  .piece { padding: 0 3px }
  .worked .piece { font-size: .75rem }
  .worked .piece small { font-size: .62rem }
}
