/* Over a narrow problem, they reach into the gap beside it so as to clear its number. */
.problem-tools { position: absolute; left: max(6 * var(--mm), 100% - 11.2 * var(--mm)); display: flex }

button {
  display: grid;
  place-items: center;
  width: calc(5.6 * var(--mm));
  height: calc(5.6 * var(--mm));
  min-width: 0;
  min-height: 0;
  padding: 0;
  border-radius: 50%;
  color: #778194;
  cursor: pointer;
}

button :global(svg) { width: calc(3.4 * var(--mm)); height: calc(3.4 * var(--mm)) }
button:hover, button:focus-visible { color: var(--pen); background: #e4ecfb }
button:disabled { visibility: hidden }
button[aria-pressed="true"] { color: #6b4300; background: #ffd770 }
