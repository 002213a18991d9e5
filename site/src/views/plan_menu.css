.welcome {
  display: flex;
  flex-wrap: wrap;
  align-items: center;
  gap: 0.5rem 1rem;
  padding: 0.75rem 1rem;
  border-radius: var(--radius);
  background: light-dark(#fff1c9, #3a3118);
}

.welcome p { flex: 1 1 18rem; margin: 0 }
.welcome button { background: var(--card); box-shadow: 0 0 0 1px var(--border) }
