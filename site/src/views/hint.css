.hint {
  display: flex;
  flex: 1;
  align-items: center;
  gap: 0.6rem;
  min-height: 3.4rem;
  padding: 0.3rem 1rem;
  border-top: 1px solid var(--line);
  color: var(--gold);
}

p { flex: 1; margin: 0; color: #f3e7c9; line-height: 1.35 }

/* There's room for the longest hint, so that the buttons below don't move under a finger. */
@media (width < 38rem) {
  .hint { min-height: 5.4rem; font-size: 0.82rem }
}
