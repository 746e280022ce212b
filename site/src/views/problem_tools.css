.problem-tools { position: absolute; right: 0; display: flex }

button {
  display: grid;
  place-items: center;
  width: calc(5.6 * var(--mm));
  height: calc(5.6 * var(--mm));
  min-width: 0;
  min-height: 0;
  padding: 0;
  border-radius: 50%;
  color: #8790a0;
  cursor: pointer;
}

button :global(svg) { width: 60%; height: 60% }
button:hover, button:focus-visible { color: var(--pen); background: #e4ecfb }
button:disabled { visibility: hidden }
button[aria-pressed="true"] { color: #6b4300; background: #ffd770 }
