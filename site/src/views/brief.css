section { padding: 1.2rem 1.1rem 0.8rem }
ol, ul { margin: 0.3rem 0 0; padding: 0; list-style: none; font: 1.08rem/1.28 var(--font-heading) }
li { position: relative; margin: 0; padding: 0.45rem 0 0.45rem 1.4rem }
li::before { position: absolute; left: 0; color: var(--berry); font-weight: 700 }

.facts { --pin: #2f74c0; rotate: -0.6deg; background: #fff }
.facts li::before { content: counter(list-item) "." }
.facts li + li { border-top: 1px solid #cfe0ee }
.contradicted { background: #ffdcdc; box-shadow: -0.5rem 0 #ffdcdc, 0.5rem 0 #ffdcdc }

.hopes { --pin: #3a9a5c; rotate: -1.2deg; background: #fff1a8 }
.hopes li { padding-block: 0.25rem }
.hopes li::before { content: "♥" }
.hopes p { margin: 0.4rem 0 0; color: var(--faint-ink); font-size: 0.82rem }
