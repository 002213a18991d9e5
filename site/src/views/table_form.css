dl {
  display: grid;
  grid-template-columns: fit-content(35%) minmax(0, 1fr);
  gap: 0.2rem 0.75rem;
  margin: 0;
  font-size: 0.8125rem;
}

dt { font-weight: 600; color: inherit }
dt, .misfit { overflow-wrap: anywhere }
dd { margin: 0; color: var(--muted-foreground) }

.with-totals { align-self: end; padding-block: 0.4rem }
