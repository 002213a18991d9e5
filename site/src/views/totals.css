.group, .sum { white-space: normal }

section :global(td:last-child) { padding-inline: 0 }
section :global(tbody tr:hover) { --row-background: color-mix(in srgb, var(--marigold) 25%, var(--card)) }
