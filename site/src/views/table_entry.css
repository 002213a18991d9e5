.table-entry { border-top: 1px solid var(--border) }

header {
  display: flex;
  align-items: center;
  justify-content: space-between;
  padding: 0.6rem 1rem 0.2rem;
}

/* All of a cell can be pointed at, and not just its words. */
.table-entry :global(td) { position: relative; vertical-align: baseline }
.cell::before { content: ""; position: absolute; inset: 0 }
.cell:hover::before { background: color-mix(in srgb, var(--marigold) 25%, transparent) }
.cell > :global(*) { position: relative }
