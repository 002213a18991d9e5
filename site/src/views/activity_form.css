.estimate {
  display: grid;
  grid-template-columns: 4.5rem auto minmax(0, 3fr) minmax(0, 2fr) auto;
  align-items: center;
  gap: 0.5rem;
}

.estimate :global(:is(input, select)) { width: 100%; min-width: 0 }
.link { justify-self: start }

.room {
  display: grid;
  grid-template-columns: repeat(auto-fill, minmax(10rem, 1fr));
  gap: 0.4rem;
  margin: 0;
  padding: 0;
  font-size: 0.8125rem;
}

.room:empty { display: none }

.room li {
  display: grid;
  margin: 0;
  padding: 0.35rem 0.6rem;
  border-radius: var(--radius);
  background: var(--muted);
}

@media (width < 32rem) {
  .estimate { grid-template-columns: 4.5rem auto minmax(0, 1fr) auto; margin-bottom: 0.5rem }
  .estimate > :global(select) { grid-area: 2 / 3 }
}
