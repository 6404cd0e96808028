figure { margin: 0; padding: 0.55rem 0.55rem 0.4rem; background: #fff }
img { display: block; width: 100%; aspect-ratio: 1 }
figcaption { margin-top: 0.35rem; color: #27407c; font: italic 1.1rem/1.3 var(--font-heading); text-align: center }

.gift { display: grid; grid-template-columns: minmax(0, 10.5rem) minmax(9rem, 1fr); align-items: center; animation: arrive 0.35s ease-out }
.gift figure { --pin: #f0a21d; z-index: 1; rotate: -3deg }

.tag {
  padding: 1.8rem 0.7rem 0.8rem 1rem;
  background: radial-gradient(circle at 50% 0.9rem, var(--enamel) 4px, #a9814c 5px 7px, transparent 8px), #edd3a5;
  clip-path: polygon(20% 0, 80% 0, 100% 1.4rem, 100% 100%, 0 100%, 0 1.4rem);
  rotate: 3deg;
}

.tag h2 { color: #6b3f1d; letter-spacing: 0.05em }
.tag p { margin: 0.15rem 0 0; font: italic 1.02rem/1.22 var(--font-heading) }

.portrait { --pin: #8a48a8; grid-row: span 2; rotate: 2deg }
.portrait small { display: block; margin: 0.15rem 0; color: var(--faint-ink); font: 0.8rem/1.3 var(--font-sans) }

@keyframes arrive { from { opacity: 0; translate: 0 -0.8rem } }
