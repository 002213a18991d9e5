.one-mark { display: grid; gap: 0.75rem; max-width: none; padding: 1rem }

.person {
  display: grid;
  grid-template-columns: minmax(0, 3fr) 4.5rem 4.5rem minmax(0, 2fr);
  gap: 0.75rem;
}

.person :is(input, select) { width: 100%; min-width: 0 }

.verdict { display: flex; flex-wrap: wrap; align-items: center; gap: 0.75rem }
.verdict p { flex: 1 1 14rem; margin: 0 }

@media (width < 32rem) {
  .person { grid-template-columns: 1fr 1fr 2fr }
  .person > :first-child { grid-column: 1 / -1 }
}

.results :global(:is(th, td, th *, td *)) { white-space: normal }
