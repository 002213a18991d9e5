.group, .sum { white-space: normal }

.singles :global(td:last-child) { padding-inline: 0 }
.singles :global(tbody tr:hover) { --row-background: color-mix(in srgb, var(--marigold) 25%, var(--card)) }
