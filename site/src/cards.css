ol {
  display: grid;
  grid-template-columns: repeat(auto-fill, minmax(min(9rem, 45%), 1fr));
  gap: 0.75rem;
  margin: 1rem 0;
  padding: 0;
  list-style: none;
}

@media (min-width: 700px) { ol { grid-template-columns: repeat(3, 1fr) } }

li { margin: 0 }

li button {
  position: relative;
  display: grid;
  grid-template-columns: 1fr auto;
  align-items: center;
  gap: 0;
  width: 100%;
  height: 100%;
  padding: 0;
  overflow: hidden;
  border-radius: 0.6rem;
  background: rgb(255 255 255 / 0.06);
  text-align: start;
  white-space: normal;
}

li button:hover { background: rgb(255 255 255 / 0.13) }
li button[aria-current] { box-shadow: 0 0 0 2px var(--gold) }
canvas { grid-column: 1 / -1; align-self: start; width: 100%; height: auto }
b { grid-column: 1 / -1; padding: 0.35rem 0.6rem 0; font-size: 0.9rem; line-height: 1.25; overflow-wrap: anywhere }
li button :global(.stars) { padding-right: 0.6rem; font-size: 0.8rem }
li button :global(small) { padding: 0.1rem 0.6rem 0.35rem; color: var(--faded) }
