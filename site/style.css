@import "stet/look";

@palette { color: #b8321f; gray: warm }

:root {
  --font-heading: "Iowan Old Style", Georgia, "Liberation Serif", serif;
  --radius: 6px;
  --newsprint: light-dark(#f7f3ea, #161412);
  --hairline: light-dark(#0000000f, #ffffff14);
  --busy: light-dark(#e5a000, #d9a226);
  --busy-wash: light-dark(#fff0c4, #3b3015);
}

@media screen {
  html, body { background: var(--newsprint) }
}

h1, h2, h3, p { margin: 0 }
h2 { font: 700 1.4rem/1.2 var(--font-heading) }

.hint { font-size: .82rem; color: var(--muted-foreground) }
.sheet { padding: clamp(10px, 1.5vw, 16px); background: var(--card); border: 1px solid var(--border); border-radius: 8px }
.notice { --gap: 8px; padding: 10px 14px; background: var(--newsprint); border: 1px solid var(--border); border-radius: 8px }
.field-pairs { display: grid; grid-template-columns: repeat(2, minmax(0, 1fr)); gap: 12px }
.field-pairs select { width: 100% }
.field-and-button { display: grid; align-items: end; grid-template-columns: minmax(0, 1fr) auto; gap: 6px }
.field-and-button button { align-self: end }
.apart { margin-right: auto }
hgroup:focus { outline: none }

.with-aside { display: grid; grid-template-columns: minmax(0, 1fr); grid-template-columns: minmax(0, 1fr); gap: 28px; align-items: start }
.with-aside > aside { display: grid; gap: 12px }
@media (min-width: 1101px) {
  .with-aside { grid-template-columns: minmax(0, 1fr) 20rem }
}
@media print {
  html, body { background: white }
  .screen-only { display: none !important }
}

.busy { background-color: var(--busy-wash); box-shadow: inset 0 3px var(--busy) }
.shut { background-image: repeating-linear-gradient(135deg, transparent 0 5px, light-dark(#00000024, #ffffff26) 5px 6px) }

/* Each vendor has one of twelve inks. */
[class*="ink-"] {
  --ink: light-dark(oklch(.6 .14 var(--hue)), oklch(.68 .13 var(--hue)));
  --ink-deep: oklch(.45 .1 var(--hue));
  --ink-wash: light-dark(oklch(.89 .06 var(--hue)), oklch(.33 .06 var(--hue)));
  --ink-text: light-dark(oklch(.32 .08 var(--hue)), oklch(.92 .05 var(--hue)));
}
.ink-0 { --hue: 22 }
.ink-1 { --hue: 240 }
.ink-2 { --hue: 150 }
.ink-3 { --hue: 310 }
.ink-4 { --hue: 195 }
.ink-5 { --hue: 275 }
.ink-6 { --hue: 115 }
.ink-7 { --hue: 58 }
.ink-8 { --hue: 350 }
.ink-9 { --hue: 172 }
.ink-10 { --hue: 88 }
.ink-11 { --hue: 218 }
