.note { padding: 1rem 1.1rem 0.9rem; border-radius: 3px }
h2, footer p { margin: 0 0.4rem; color: #27407c; font: italic 400 1.55rem/1.3 var(--font-heading) }
h2 { margin-bottom: 0.3rem }
footer { display: flex; flex-wrap: wrap; gap: 0.5rem; align-items: center; justify-content: space-between; margin-top: 0.8rem }
footer p { font-size: 1.2rem }

.line {
  position: relative;
  display: grid;
  grid-template-columns: minmax(0, 1fr) 2rem;
  padding: 0.5rem 0.2rem 0.2rem 0.45rem;
  border-bottom: 1px solid #dfcfb4;
  outline: 0;
}

.line:has(.undo) { grid-template-columns: minmax(0, 1fr) auto; column-gap: 0.4rem }
.line.active { background: #fdf0d2 }
.magnets { display: flex; flex-wrap: wrap; gap: 0.4rem 0.3rem }
.placed, .clear, .undo { position: relative; z-index: 1 }
.placed { animation: snap 0.14s ease-out }
.making-room::before { content: ""; position: absolute; inset: -7px auto -9px -6px; width: 3px; background: var(--berry) }

.caret {
  position: static;
  flex: 1 1 0;
  width: auto;
  min-width: 0;
  min-height: 2.1rem;
  padding: 0 0 0 0.5rem;
  border-radius: 0;
  background: none;
  color: var(--faint-ink);
  font: italic 1rem var(--font-heading);
  text-align: left;
}

/* The button stretches over its whole line, behind the magnets. */
.caret::after { content: ""; position: absolute; inset: 0; cursor: text }
.caret.showing { background: linear-gradient(var(--berry), var(--berry)) 1px / 2px 80% no-repeat }

.gloss { grid-column: 1 / -1; min-height: 1.15rem; margin: 0.35rem 0 0; color: var(--faint-ink); font-size: 0.83rem; font-style: italic; line-height: 1.35 }
.gloss.readable { color: #27407c; font-style: normal }
.gloss strong { color: var(--berry) }

@keyframes snap { from { scale: 1.25; opacity: 0.4 } }

@media (max-width: 48rem) {
  .note { padding-inline: 0.5rem }
  h2 { font-size: 1.25rem }
  footer p { font-size: 0.95rem }
}
