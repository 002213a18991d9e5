.top-bar {
  display: flex;
  flex-wrap: wrap;
  align-items: center;
  gap: 0.25rem 0.75rem;
  padding: 0.6rem 1.5rem;
  border-bottom: 1px solid var(--border);
}

.logo { flex: none; width: 2rem; height: 2rem }
.logo rect { fill: #176b5c }
.logo path { stroke: var(--marigold); stroke-width: 2; stroke-linecap: round }

h1 { margin: 0; letter-spacing: 0; font-size: 1.25rem }

.summary { flex: 1; margin: 0 0 0 0.75rem; color: var(--muted-foreground) }

@media screen and (width < 60rem) {
  .top-bar { padding-inline: 1rem; column-gap: 0 }
  .top-bar > :global(button) { padding-inline: 0.5rem }
  h1 { flex: 1; margin-inline-start: 0.5rem; font-size: 1rem; line-height: 1.1 }
  .summary { order: 1; flex-basis: 100%; margin: 0; font-size: 0.875rem }
}

@media print {
  .top-bar { display: none }
}
