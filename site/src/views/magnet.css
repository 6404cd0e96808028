.magnet {
  min-width: 2.1rem;
  min-height: 0;
  height: 2.1rem;
  padding: 0 0.55rem;
  border: 1px solid rgb(0 0 0 / 0.22);
  border-radius: 2px;
  box-shadow: 1px 2px 0 #33302f, 2px 4px 4px rgb(0 0 0 / 0.22);
  color: #1c1819;
  font: 700 0.95rem/1 var(--font-heading);
  letter-spacing: 0.03em;
  white-space: nowrap;
  cursor: grab;
  touch-action: manipulation;
  user-select: none;
  transition: translate 0.1s, opacity 0.15s;
}

.magnet:nth-of-type(3n) { rotate: 1.3deg }
.magnet:nth-of-type(4n + 1) { rotate: -1.4deg }
.magnet:hover { translate: 0 -1px }
.magnet[aria-disabled="true"], .magnet.lifted { opacity: 0.22; box-shadow: none; translate: none; cursor: default }

.magnet.in-hand {
  position: fixed;
  z-index: 10;
  display: grid;
  place-items: center;
  box-shadow: 1px 2px 0 #33302f, 6px 12px 12px rgb(0 0 0 / 0.3);
  translate: -50% -140%;
  rotate: -5deg;
  scale: 1.12;
  pointer-events: none;
}

@media (max-width: 48rem) {
  .magnet { padding: 0 0.4rem; font-size: 0.82rem }
}
