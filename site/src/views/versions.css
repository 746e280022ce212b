.versions { display: flex; gap: 0.35rem; align-items: center; margin-right: auto }
.versions :global([role="tablist"]) { gap: 0.15rem; margin: 0; border: 0; box-shadow: none }

.versions :global([role="tab"]) {
  justify-content: center;
  width: 2rem;
  height: 2rem;
  min-height: 0;
  margin: 0;
  padding: 0;
  border: 0;
  border-radius: 50%;
  box-shadow: none;
  font-weight: 700;
}

.versions :global([role="tab"][aria-selected="true"]) { color: var(--background); background: var(--foreground) }
