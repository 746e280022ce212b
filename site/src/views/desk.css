.desk {
  --margin: clamp(0.5rem, 2vw, 2rem);

  min-width: 0;
  padding: 0 var(--margin) 3rem;
  background: var(--desk);
}

.pinned {
  position: sticky;
  top: 0;
  z-index: 1;
  margin: 0 calc(-1 * var(--margin));
  padding: 0 var(--margin);
  background: var(--desk);
}

.desk-bar, .notice-count, .notices, .preview { max-width: 56rem; margin: 0 auto }

.desk-bar { display: flex; flex-wrap: wrap; gap: 0.5rem; align-items: center; padding: 0.75rem 0 }
.segmented { background: light-dark(#ddd6c8, #302e2a) }
.reroll-all { background: light-dark(white, #302e2a); box-shadow: 0 1px 2px #0003 }

.notices { container-type: scroll-state; max-height: 22dvh; overflow-y: auto }
.notices:has(p) { margin-bottom: 0.5rem }
.notices p { margin: 0 0 2px; padding: 3px 0.6rem; font-size: 0.85rem; line-height: 1.3 }
.notice-count { margin-top: -0.4rem; font-size: 0.8rem; font-weight: 700; line-height: 1.4rem }

/* This shows only while the notices can be scrolled further. */
.more { position: sticky; bottom: 0; visibility: hidden }
@container scroll-state(scrollable: bottom) { .more { visibility: visible } }

.more span {
  position: absolute;
  right: 0;
  bottom: 0;
  padding: 0.1rem 0.6rem;
  border-radius: 1rem;
  color: var(--background);
  background: var(--foreground);
  font-size: 0.75rem;
}

.preview { container-type: inline-size; display: grid; gap: 1rem; padding: 0 }

/* What's scrolled into view stays clear of the bar, even in three rows, and of the notices. */
.preview :global(:is(button, .instruction)) { scroll-margin-top: calc(11.5rem + 22dvh) }
