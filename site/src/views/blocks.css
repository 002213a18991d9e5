.activities { min-height: 3rem; margin: 0; padding: 0 0.5rem 0.5rem }

.activities:not(:has(:global(li)))::before {
  content: "Drag an activity here.";
  padding: 0.5rem;
  color: var(--muted-foreground);
}

.activity { flex: 1 }
.tray { border-style: dashed; background: none }

.activities :global(li > :last-child) { display: flex; align-items: center }
