.group { white-space: normal }

.singles :global(td:last-child) { padding-inline: 0 }
.singles :global(tbody tr:hover) { --row-background: color-mix(in srgb, var(--marigold) 25%, var(--card)) }

.adders { display: flex; gap: 0.25rem }

@media (width < 32rem) {
  header:has(.adders) { flex-wrap: wrap }
  .adders { order: 1; width: 100% }
}
