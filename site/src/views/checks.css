.finding {
  display: flex;
  flex-wrap: wrap;
  align-items: center;
  gap: 0.5rem;
  padding: 0.75rem 1rem;
}

.finding p { flex: 1 1 16rem; margin: 0; overflow-wrap: anywhere }
.finding button { max-width: 100%; white-space: normal }

.flag .finding { border-top: 1px solid var(--border) }
.flag h3 { display: flex; align-items: center; gap: 0.4rem }
.flag h3 :global(svg) { flex: none; color: light-dark(#a35c00, #f2b24d) }

.cells ul { display: flex; flex-wrap: wrap; gap: 0.25rem; width: 100%; margin: 0; padding: 0 }
.cells li { margin: 0 }
