.desk {
  --margin: clamp(0.5rem, 2vw, 2rem);

  min-width: 0;
  padding: 0 var(--margin) 3rem;
  background: var(--desk);
}

.pinned {
  position: sticky;
  top: 0;
  z-index: 1;
  margin: 0 calc(-1 * var(--margin));
  padding: 0 var(--margin);
  background: var(--desk);
}

.desk-bar, .notices, .preview { max-width: 56rem; margin: 0 auto }

.desk-bar { display: flex; flex-wrap: wrap; gap: 0.5rem; align-items: center; padding: 0.75rem 0 }
.segmented { background: light-dark(#ddd6c8, #302e2a) }
.reroll-all { background: light-dark(white, #302e2a); box-shadow: 0 1px 2px #0003 }

.notices { max-height: 22dvh; overflow-y: auto }
.notices p { margin: 0 0 0.5rem }

.preview { container-type: inline-size; display: grid; gap: 1rem; padding: 0 }

/* What's scrolled into view stays clear of the bar, even in three rows, and of the notices. */
.preview :global(:is(button, .instruction)) { scroll-margin-top: calc(10rem + 22dvh) }
