.group, .sum { white-space: normal }

section.group-card :global(td:last-child) { padding-inline: 0 0.5rem }
section :global(tbody tr:hover) { --row-background: color-mix(in srgb, var(--marigold) 25%, var(--card)) }
