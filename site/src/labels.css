.vendor-name { font-weight: 600; overflow-wrap: anywhere }
.vendor-name::before {
  content: ""; display: inline-block; width: .7em; height: .7em; margin-right: .4em;
  border-radius: 50%; background: var(--ink);
}

.reasons { margin: 0; padding: 0; list-style: none }
.reasons li { margin: 0 }

.when-issued {
  margin-top: 6px; padding-left: 10px; border-left: 3px solid var(--border);
  font-size: .9rem; color: var(--muted-foreground);
}
.when-issued h3 { font: inherit; font-weight: 600; color: var(--foreground) }
