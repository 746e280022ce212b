.blocks { outline: none }
.blocks :global(ul) { display: grid; gap: 0.5rem }

/* extra/sortable draws each row and its handle, which sits in the card's corner. */
.blocks :global(li) {
  position: relative;
  display: block;
  padding: 0;
  border: 1px solid var(--border);
  border-radius: 0.7rem;
  background: var(--card);
}

.blocks :global(li > button) { position: absolute; top: 0.6rem; left: 0.1rem; width: 1.6rem; min-width: 0 }

.blocks :global(li:has(.open) > button) { top: 1.1rem }

.block { display: flow-root; border-radius: inherit }
.block.open { box-shadow: 0 0 0 2px var(--tint) }

.block-head { display: flex; align-items: center; padding: 0.5rem 0.4rem 0.5rem 1.8rem }

.opener { display: flex; flex: 1; gap: 0.6rem; align-items: center; justify-content: start; text-align: left; white-space: normal }
.opener strong { display: flex; gap: 0.25rem; align-items: center }
.opener small { display: block; color: var(--muted-foreground); font-size: 0.75rem; line-height: 1.25 }

/* There's room for two lines, so the buttons below stay put as the summary changes. */
.open .opener { min-height: 3.2rem }
.open .opener :global(svg) { rotate: 180deg }

.alert { margin: 0 0.75rem 0.75rem; font-size: 0.8rem }
