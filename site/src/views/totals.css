.group, .sum { white-space: normal }

section { --row-background: var(--card); overflow: clip }
section :global(:is(th, td):first-child) { padding-inline-start: 1rem }
section :global(tr:last-child td) { border-bottom: 0 }
section :global(tbody tr:hover) { --row-background: color-mix(in srgb, var(--marigold) 25%, var(--card)) }
section :global(td:last-child) { padding-inline: 0 0.5rem }
