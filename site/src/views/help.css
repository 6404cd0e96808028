.help { display: flex; gap: 0.5rem; justify-content: center }
.help button { border-radius: 2rem; background: #fff; box-shadow: var(--paper-shadow) }

.leaflet { background: var(--paper); color: var(--ink) }
.heading { display: flex; align-items: center; justify-content: space-between }
h2 { margin: 0; color: #27407c; font: italic 400 1.55rem/1.3 var(--font-heading) }
ul { padding-left: 1.1rem }
li + li { margin-top: 0.6rem }
.answer { font: italic 1.15rem/1.4 var(--font-heading) }
