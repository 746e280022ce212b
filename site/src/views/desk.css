.desk { min-width: 0; padding: 0 clamp(0.5rem, 2vw, 2rem) 3rem; background: var(--desk) }

.desk-bar, .notices, .preview { max-width: 56rem; margin: 0 auto }
.notices p { margin: 0 0 0.75rem }

.desk-bar {
  position: sticky;
  top: 0;
  z-index: 1;
  display: flex;
  flex-wrap: wrap;
  gap: 0.5rem;
  align-items: center;
  padding: 0.75rem 0;
  background: var(--desk);
}

.preview { container-type: inline-size; display: grid; gap: 1rem; padding: 0 }
