/* Every length is in --mm, which is a millimeter in print and follows the desk's width on a screen. */
.page {
  --mm: calc(100cqw / 210);
  --square: calc(184 * var(--mm) / var(--across));
  --ink: #1c2230;
  --pencil: #5d6677;
  --pen: #1f55b8;
  --red-pen: #c2282d;

  box-sizing: content-box;
  width: calc(184 * var(--mm));
  padding: calc(13 * var(--mm));
  color-scheme: light;
  color: var(--ink);
  background: white;
  box-shadow: 0 1px 2px #0003, 0 12px 32px -8px #0003;
  font: calc(3.5 * var(--mm)) / 1.2 Arial, Helvetica, sans-serif;
}

h2, h3, p { margin: 0 }

.masthead {
  display: grid;
  grid-template: minmax(calc(9 * var(--mm)), max-content) 1fr / minmax(0, 1fr) auto;
  gap: 0 1em;
  align-items: center;
  height: calc(19 * var(--mm));
}

.masthead h2 { font: 700 1.9em / 1 var(--font-heading); overflow-wrap: anywhere }
.masthead h2.long { font-size: 1.3em }
.masthead p { grid-column: 1 / -1; align-self: end }

.version { padding: 0.35em 0.8em; border: 0.1em solid; border-radius: 2em; font-weight: 700 }

.blanks { display: grid; grid-template-columns: 2fr 1fr; gap: 2em; color: var(--pencil) }
.blanks span, .key-label { padding-bottom: 0.3em; border-bottom: 1px solid }
.key-label { color: var(--red-pen); font-weight: 700; letter-spacing: 0.04em }

.body { height: calc(229 * var(--mm)) }

.invitation { padding-top: 8em; color: var(--pencil); font: italic 1.4em var(--font-heading); text-align: center }

.page-number {
  height: calc(6 * var(--mm));
  align-content: end;
  color: var(--pencil);
  font-size: 0.8em;
  text-align: right;
}

.problem-row, .instruction { position: relative; height: calc(var(--height) * var(--square)) }

.instruction { display: flex; gap: 1em; align-items: center; padding-top: calc(0.8 * var(--square)) }
.instruction h3 { margin-right: auto; font: 700 1.15em / 1 var(--font-heading); overflow-wrap: anywhere }
.instruction small { color: var(--pencil); font-size: 0.82em; line-height: 1.1; text-align: right }

.landing { background: linear-gradient(var(--pen) 0 0) 0 25% / 100% 3px no-repeat }

.cell {
  position: absolute;
  bottom: 0;
  left: calc(var(--left) * var(--square));
  width: calc(var(--width) * var(--square));
}

.locked { border-radius: var(--mm); background: #fff7df; box-shadow: 0 0 0 var(--mm) #fff7df }
.typed { border-radius: var(--mm); background: #e9f5ec; box-shadow: 0 0 0 var(--mm) #e9f5ec }

.typed-mark { margin-left: auto; color: #176840; font-size: 0.78em; font-style: italic }

.caption { display: flex; align-items: center; height: var(--square) }
.problem-number { color: var(--pencil); font-size: 0.85em; font-weight: 700; white-space: nowrap }

@media print {
  .page { --mm: 1mm; margin: 0 auto; padding: 0; box-shadow: none; break-inside: avoid }
  .page + .page { break-before: page }
}
