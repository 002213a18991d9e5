.office-1 { --hue: #1f8a70 }
.office-2 { --hue: #e08a1e }
.office-3 { --hue: #5867c9 }
.office-4 { --hue: #c2477a }
.office-5 { --hue: #3aa0c9 }
.office-6 { --hue: #8a7048 }

.legend { display: flex; flex-wrap: wrap; gap: 0.25rem 1.25rem; padding: 0 }
.legend li { display: flex; align-items: center; gap: 0.4rem; margin: 0 }

.legend li::before {
  content: "";
  flex: none;
  width: 1.25rem;
  height: 0.6rem;
  border-radius: 1rem;
  background: var(--hue);
}

.badge { margin-inline-end: 0.5rem }

.scroller { overflow-x: auto }
.ruler { min-width: min-content; padding: 0 1rem 1rem }

.line {
  display: grid;
  grid-template-columns: clamp(6rem, 14vw, 12.5rem) 1fr;
  column-gap: 0.75rem;
  font-size: 0.8125rem;
}

.line > :first-child { align-self: center }
.wanted .titled { padding-block: 0.2rem; line-height: 1.25 }
.wanted:hover { background: color-mix(in srgb, var(--marigold) 25%, transparent) }

/* Bands are drawn equally wide, since six months would vanish beside sixty years. */
.track { display: grid; grid-template-columns: repeat(var(--bands), minmax(2.25rem, 1fr)) }

.cuts {
  align-items: center;
  background: linear-gradient(to right, var(--input) 1px, transparent 0) 0 0 / calc(100% / var(--bands));
}

.tick { justify-self: start; translate: -50%; font-weight: 600; white-space: nowrap }

.bar {
  grid-column: var(--first) / span var(--span);
  height: 0.9rem;
  border-radius: 0.25rem;
  background: var(--hue);
}

.band {
  padding: 0.5rem 0.1rem;
  border: 1px solid var(--foreground);
  margin-inline-end: -1px;
  text-align: center;
}

.band.lit { background: var(--marigold); color: #1a1a1a }
