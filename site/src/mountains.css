header { display: flex; flex-wrap: nowrap; justify-content: space-between; align-items: start }

.own {
  position: absolute;
  top: 0.3rem;
  left: 0.3rem;
  display: flex;
  padding: 0.15rem;
  border-radius: 50%;
  background: var(--gold);
  color: var(--ink);
}

/* It stays in view, however far the cards have been scrolled. */
.refusal {
  position: sticky;
  bottom: 0;
  margin: 0;
  padding: 0.5rem 0.75rem;
  border: 1px solid #ff9d8f;
  border-radius: 0.6rem;
  background: var(--ink);
  overflow-wrap: anywhere;
}
