.settings { display: grid; gap: 0.55rem; padding: 0.75rem; border-top: 1px solid var(--border) }

.variety {
  display: flex;
  justify-content: space-between;
  margin: 0.1rem 0;
  padding: 0.4rem 0.6rem;
  border-radius: 0.5rem;
  background: color-mix(in srgb, var(--tint) 11%, transparent);
  font-size: 0.78rem;
}

.typed-problems { display: grid; gap: 0.35rem; padding-top: 0.55rem; border-top: 1px solid var(--border); outline: none }

.typed-problem {
  display: flex;
  align-items: center;
  justify-content: space-between;
  padding-left: 0.6rem;
  border-radius: 0.5rem;
  background: color-mix(in srgb, var(--tint) 11%, transparent);
}

button[aria-pressed="true"] { color: white; background: var(--tint) }
.dead-end { text-decoration: line-through }
.dead-end[aria-pressed="false"] { opacity: 0.5 }

/* A line through a sign makes it another sign, so this one crosses the button and skips the sign. */
.settings button.operation { position: relative; font-size: 1.15rem; line-height: 1 }
.operation.dead-end { text-decoration: none }
.operation.dead-end[aria-pressed="false"] { opacity: 0.75 }

.operation.dead-end::before {
  content: "";
  position: absolute;
  inset: 0.2rem 0.4rem;
  background: linear-gradient(to top left, transparent calc(50% - 1px), currentColor 50%, transparent calc(50% + 1px));
  mask: radial-gradient(circle, transparent 0.55rem, black 0.6rem);
}
