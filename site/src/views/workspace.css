.divider, .switcher { display: none }

@media screen {
  .workspace { display: grid; grid-template: minmax(0, 1fr) auto / minmax(0, 1fr) }
}

@media screen and (width >= 60rem) {
  .workspace { grid-template-columns: max(var(--share), 34rem) auto minmax(0, 1fr) }
  .divider { display: block; width: 6px; background: var(--desk); cursor: col-resize }
  .divider:is(:hover, :focus-visible, .dragging) { background: var(--primary) }
}

@media screen and (width < 60rem) {
  .switcher { display: flex; width: auto; margin: 0.5rem 1rem }
  .switcher button { flex: 1 }
  .workspace.on-paper > :global(.editor) { display: none }
  .workspace:not(.on-paper) > :global(.preview) { display: none }
}
