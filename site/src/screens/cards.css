.toolbar { margin-bottom: 16px }
.toolbar select { width: auto; max-width: 12rem }

.cards { display: grid; grid-template-columns: repeat(auto-fill, minmax(min(84mm, 100%), 1fr)); gap: 14px }

.slot { display: grid; grid-template: 1fr / minmax(0, 1fr); break-inside: avoid }
.mark { padding: 8px 12px; border: 2px solid var(--busy); border-radius: 0 0 6px 6px; background: var(--busy-wash); font-size: .85rem; overflow-wrap: anywhere }

.pocket-card {
  display: flex; flex-direction: column; gap: 1mm; min-height: 55mm; padding: 4mm;
  background: white; color: black; border: 1px dashed #777; overflow-wrap: anywhere; break-inside: avoid;
}
header { display: flex; flex-wrap: wrap; align-items: baseline; justify-content: space-between; padding-bottom: 1mm; border-bottom: 3px solid var(--ink) }
h3 { font: 700 16pt var(--font-heading) }
.pocket-card :is(small, p) { font-size: 8.5pt; color: #444 }

ul { margin: 0; padding: 0 }
li { display: grid; grid-template-columns: 13mm 25mm minmax(0, 1fr); margin: 0; padding: 1.2mm 0; border-bottom: 1px solid #ddd; font-size: 10.5pt; line-height: 1.2 }
li small { display: block }

footer { margin-top: auto; padding-top: 1mm; font: italic 10.5pt var(--font-heading) }

@media print {
  .cards { grid-template-columns: repeat(2, 88mm); gap: 0 }
}
