.total { display: grid; justify-items: start; white-space: normal; overflow-wrap: anywhere }
.total b { font-weight: 550 }
.total small { color: var(--muted-foreground) }
.group, .sum { white-space: normal }

section { --row-background: var(--card); overflow: clip }
section :global(:is(th, td):first-child) { padding-inline-start: 1rem }
section :global(tr:last-child td) { border-bottom: 0 }
section :global(tbody tr:hover) { --row-background: color-mix(in srgb, var(--marigold) 25%, var(--card)) }
