.tiles { display: grid; grid-template-columns: repeat(4, 1fr); gap: 0.5rem }

.tile {
  display: grid;
  place-content: start center;
  justify-items: center;
  gap: 0.3rem;
  padding: 0.6rem 0.1rem 0.45rem;
  border: 1px solid color-mix(in srgb, var(--tint) 30%, transparent);
  border-radius: 0.7rem;
  background: color-mix(in srgb, var(--tint) 9%, transparent);
  font-size: 0.75rem;
  text-align: center;
}

/* Letting go over the tile that was lifted mustn't click it. */
.lifted { pointer-events: none }

.tile:hover:enabled { background: color-mix(in srgb, var(--tint) 20%, transparent) }

.heading { display: flex; align-items: center; justify-content: space-between }
.trouble { display: flex; flex: 1; gap: 0.6rem; align-items: center }
.trouble .sign { width: 1.3rem; height: 1.3rem; border-radius: 0.35rem; font-size: 0.85rem }
.trouble small { margin-left: auto; padding-left: 0.5rem; color: var(--muted-foreground); white-space: nowrap }

.held {
  position: fixed;
  z-index: 10;
  display: flex;
  gap: 0.5rem;
  align-items: center;
  padding: 0.4rem 0.8rem 0.4rem 0.4rem;
  border-radius: 0.8rem;
  background: var(--card);
  box-shadow: 0 6px 24px #0005;
  white-space: nowrap;
  pointer-events: none;
  translate: -1.4rem -50%;
}
