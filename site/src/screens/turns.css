.segmented { align-self: start; justify-self: start }

ol { margin: 8px 0 0; padding: 0 }
li {
  display: grid; grid-template-columns: 9rem minmax(0, 1fr) auto; align-items: start; gap: 4px 12px;
  margin: 0; padding: 10px 0; border-top: 1px solid var(--border);
}
.who { display: grid }
.what :global(.reasons) { font-size: .9rem; color: var(--muted-foreground) }

@media (max-width: 700px) {
  li { grid-template-columns: minmax(0, 1fr) auto }
  .what { grid-area: 2 / 1 / 3 / 3 }
}
