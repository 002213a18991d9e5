.blank {
  display: grid;
  place-content: center;
  border: 1px solid var(--ink);
  border-radius: calc(0.8 * var(--mm));
  font-size: calc(3.6 * var(--mm));
}

.blank, i { color: var(--pen); font-style: italic; font-weight: 600 }
i { margin-inline-start: calc(3 * var(--mm)) }

.lines { display: flex; gap: calc(8 * var(--mm)) }
.lines span { flex: 1; border-bottom: 1px solid var(--ink) }
