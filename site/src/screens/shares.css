.sheet, .sheet :global(tr) { --background: var(--card); --row-background: var(--card) }

.ribbon { display: flex; gap: 2px; height: 4.2rem; border-radius: 8px; overflow: hidden }
.ribbon div {
  container-type: inline-size; display: grid; place-content: center; text-align: center; overflow: hidden; white-space: nowrap;
  background: var(--ink-wash); color: var(--ink-text); border-bottom: 5px solid var(--ink);
}
.ribbon b { font: 700 1.3rem/1.1 var(--font-heading) }
.ribbon small { max-width: 95cqw; overflow: hidden; text-overflow: ellipsis; color: inherit }
@container (max-width: 2.8rem) {
  .ribbon b, .ribbon small { display: none }
}

.busy-bar { display: flex; align-items: center; gap: 8px }
.figure { flex: none; width: 5.2rem; white-space: nowrap; font-variant-numeric: tabular-nums }
.groove { width: clamp(4rem, 20vw, 20rem); height: 10px; border-radius: 5px; background: var(--hairline) }
.groove i { display: block; height: 100%; border-radius: 5px; background: var(--ink) }

.past { display: flex; gap: 6px }
.past span { display: grid; width: 2.8rem; line-height: 1.2; text-align: center }
.past small { font-size: .7rem; color: var(--muted-foreground); white-space: nowrap }
