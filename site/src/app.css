.door { max-width: 90rem; margin: 0 auto; padding: 1rem 1.75rem 1.5rem; background: none; color: var(--ink) }

main {
  display: grid;
  grid-template: "evidence desk audience" / minmax(0, 21rem) minmax(0, 1fr) 13.5rem;
  gap: 1.5rem 1.75rem;
  align-items: start;
}

main > div { display: flex; flex-direction: column; gap: 1.4rem }
.evidence { grid-area: evidence }
.audience { grid-area: audience }
main > .desk { grid-area: desk; gap: 0.9rem }

@media (max-width: 72rem) {
  main { grid-template: "evidence desk" auto "audience desk" 1fr / minmax(0, 20rem) minmax(0, 1fr) }
  main > .audience { display: grid; grid-template-columns: 2fr 3fr; gap: 0.9rem; align-items: start }
}

@media (max-width: 48rem) {
  .door { padding: 0.75rem }
  main { grid-template: "evidence" "audience" "desk" / minmax(0, 1fr) }
}
