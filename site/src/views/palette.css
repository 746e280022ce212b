.tiles { display: grid; grid-template-columns: repeat(4, 1fr); gap: 0.5rem }

.tile {
  display: grid;
  place-content: start center;
  justify-items: center;
  gap: 0.3rem;
  padding: 0.6rem 0.1rem 0.45rem;
  border: 1px solid color-mix(in srgb, var(--tint) 30%, transparent);
  border-radius: 0.7rem;
  background: color-mix(in srgb, var(--tint) 9%, transparent);
  font-size: 0.75rem;
  text-align: center;
}

.tile:hover:enabled { background: color-mix(in srgb, var(--tint) 20%, transparent) }

.heading { display: flex; align-items: center; justify-content: space-between }
.trouble { display: flex; flex: 1; gap: 0.6rem; align-items: center }
.trouble .sign { width: 1.3rem; height: 1.3rem; border-radius: 0.35rem; font-size: 0.85rem }
.trouble small { margin-left: auto; padding-left: 0.5rem; color: var(--muted-foreground); white-space: nowrap }
