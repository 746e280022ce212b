.tiles { display: grid; grid-template-columns: repeat(4, 1fr); gap: 0.5rem }

.tile {
  display: grid;
  place-content: start center;
  justify-items: center;
  gap: 0.3rem;
  padding: 0.6rem 0.1rem 0.45rem;
  border: 1px solid color-mix(in srgb, var(--tint) 30%, transparent);
  border-radius: 0.7rem;
  background: color-mix(in srgb, var(--tint) 9%, transparent);
  font-size: 0.75rem;
  text-align: center;
}

.tile:hover:enabled { background: color-mix(in srgb, var(--tint) 20%, transparent) }
