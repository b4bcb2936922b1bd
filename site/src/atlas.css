header { display: flex; justify-content: space-between; align-items: start }

/* A section's buttons go beside its words where there's room, which keeps both sections in view. */
section { display: flex; flex-wrap: wrap; align-items: center; gap: 0.5rem 1rem }
section hgroup { flex: 1 1 12rem }
