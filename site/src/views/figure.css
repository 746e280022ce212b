svg { display: block; width: 100%; overflow: visible }

text { fill: currentColor; font-size: 7px; text-anchor: middle; dominant-baseline: central }
path { fill: none; stroke: currentColor; stroke-width: 0.5; stroke-linecap: round; stroke-linejoin: round }

.squares { color: #bcd0e2; stroke-width: 0.22 }

/* The answer is bold as well as red, so that it stands out on a gray copy. */
.step, .note { color: var(--pen) }
.answer { color: var(--red-pen); font-weight: 700 }

text.note { font-size: 5.4px; translate: 0 1.4px }
path.note { stroke-width: 0.35 }
