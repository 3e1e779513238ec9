.week-strip { display: grid; grid-template-columns: repeat(7, minmax(0, 1fr)); gap: clamp(3px, .6vw, 8px) }

.day {
  display: grid; grid-template-columns: minmax(0, 1fr); gap: 2px; height: auto;
  padding: 6px clamp(3px, .7vw, 10px) 8px; cursor: pointer;
  background: var(--card); border: 1px solid var(--border); border-radius: 8px;
}
.day:hover { border-color: var(--foreground) }
.day[aria-pressed=true] { border-color: var(--foreground); box-shadow: 0 0 0 1px var(--foreground) }

.heading { display: flex; align-items: baseline; justify-content: space-between }
.refusals { font-size: .72rem; color: var(--primary-text) }

.thread { position: relative; height: 5px; background: var(--hairline); border-radius: 2px }
.thread i { position: absolute; height: 100%; background: var(--ink); border-radius: 2px }

@media (max-width: 1200px) {
  .heading { font-size: .78rem }
  .word { display: none }
}
