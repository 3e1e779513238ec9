h2 { font-size: 1.15rem; overflow-wrap: anywhere }
small, .place { font-size: .76rem; color: var(--muted-foreground) }
.hint { margin: 2px 0 8px }
.place { min-width: .9rem; font-weight: 600 }

/* Many browsers hide their scrollbars. So a label sticks to the bottom edge, until the list's end
   comes into view and brings a cover for it. */
.scroller { --more: 1.5rem; max-height: 21rem; margin: 0 -6px -10px; overflow-y: auto; scroll-padding-bottom: var(--more) }
.more {
  position: sticky; bottom: 0; display: flex; align-items: center; justify-content: center; gap: 4px; height: var(--more);
  border-top: 1px solid var(--border); background: var(--card); font-size: .76rem; color: var(--muted-foreground);
}
.scroller::after { content: ""; position: relative; display: block; height: var(--more); margin-top: calc(-1 * var(--more)); background: var(--card) }

ol { margin: 0; padding: 0; list-style: none }
ol li { margin: 0 }
ol button { display: flex; align-items: baseline; gap: 6px; width: 100%; padding: 4px 8px; border-radius: 5px; cursor: pointer; outline-offset: -2px }
ol button:hover { background: var(--muted) }
ol button[aria-pressed=true] { background: var(--foreground); color: var(--background) }
ol button[aria-pressed=true] :is(small, .place) { color: inherit }
ol small { margin-left: auto; white-space: nowrap }

.away { margin: 6px 0 }
.request { display: flex; flex: 1; align-items: center; gap: 4px; min-width: 0 }
h3 { margin-top: 14px; font-size: .9rem }
.regular { display: flex; align-items: center; padding: 5px 0 }
.whereabouts:hover b { text-decoration: underline }
.whereabouts { display: grid; flex: 1; gap: 0; justify-content: start; text-align: start; cursor: pointer; font-size: .88rem; line-height: 1.25; overflow-wrap: anywhere }

@media (max-width: 900px) {
  ol { display: grid; grid-template-columns: repeat(auto-fill, minmax(7rem, 1fr)) }
  ol small { display: none }
  ol button:has(:global(.badge)) { flex-wrap: wrap }
}
