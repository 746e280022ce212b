.problem-field { display: grid; grid-template-columns: minmax(0, 1fr) auto; gap: 0.25rem 0.5rem; margin: 0 }
.problem-field > * { grid-column: auto }
.problem-field > :is(label, p) { grid-column: 1 / -1 }

.refusal { margin: 0; font-size: 0.8rem; line-height: 1.3 }
