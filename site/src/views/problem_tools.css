/* Over a narrow problem they get narrower too, so as to keep away from the next one's number. */
.problem-tools { display: flex; min-width: 0; margin-left: auto; padding-left: calc(0.5 * var(--mm)) }

button {
  display: grid;
  flex: 0 1 auto;
  place-content: center;
  width: calc(5.6 * var(--mm));
  height: calc(5.6 * var(--mm));
  min-width: 0;
  min-height: 0;
  padding: 0;
  border-radius: calc(2.8 * var(--mm));
  color: #778194;
  cursor: pointer;
}

button :global(svg) { width: calc(3.4 * var(--mm)); height: calc(3.4 * var(--mm)) }
button:hover, button:focus-visible { color: var(--pen); background: #e4ecfb }
button:disabled { visibility: hidden }
button[aria-pressed="true"] { color: #6b4300; background: #ffd770 }
