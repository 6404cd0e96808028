article { display: grid; grid-template-columns: minmax(0, 1fr) auto; gap: 0.05rem 0.6rem; align-items: start; padding: 0.65rem 0; animation: appear 0.3s }
article + article { border-top: 1px solid #e6d9c1 }
p { margin: 0 }

.sentence { font: 700 1.25rem/1.4 var(--font-heading) }
.remark, blockquote { grid-column: 1 / -1; font-size: 0.9rem; line-height: 1.4 }
.remark:has(span) { padding-left: 4.8rem }
.remark span { float: left; margin-left: -4.8rem; color: var(--faint-ink) }
.heard { color: #8c2440 }
small { color: var(--faint-ink); white-space: nowrap }

blockquote { margin: 0.3rem 0 0; scroll-margin: 0.3rem; padding: 0.5rem 0.75rem; border: 0; border-radius: 4px; background: #ffdcdc; color: var(--ink); font: 1.05rem/1.3 var(--font-heading) }

.stamp {
  padding: 0 0.45rem;
  border: 2px solid;
  border-radius: 5px;
  rotate: 5deg;
  color: var(--pine);
  font: 800 1.1rem/1.35 var(--font-sans);
  text-transform: uppercase;
  animation: thump 0.25s ease-in;
}

.lie, .loss { color: var(--berry) }
.returned { color: var(--faint-ink); font-size: 0.8rem }

@keyframes appear { from { opacity: 0 } }
@keyframes thump { from { scale: 1.5; opacity: 0 } }
