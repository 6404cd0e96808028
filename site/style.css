@import "stet/look";

@palette { color: #b3283c; gray: warm }

:root {
  --font-heading: "Iowan Old Style", "Palatino Linotype", Palatino, Georgia, "Liberation Serif", serif;
  --enamel: #b9dfd2;
  --ink: #2c2527;
  --faint-ink: #625758;
  --paper: #fffaf0;
  --berry: #b3283c;
  --pine: #1f6650;
  --paper-shadow: 0 1px 2px rgb(20 60 50 / 0.25), 0 10px 18px -8px rgb(20 60 50 / 0.4);
}

/* The whole page is the door of a fridge. */
body {
  min-height: 100dvh;
  color: var(--ink);
  background:
    linear-gradient(100deg, transparent 8%, rgb(255 255 255 / 0.3) 20%, transparent 38%),
    linear-gradient(90deg, rgb(0 60 45 / 0.16), transparent 3%, transparent 97%, rgb(0 60 45 / 0.2)),
    var(--enamel);
}

:root:has(:modal) { overflow: hidden }

/* A piece of paper that's held to the door by a round magnet. */
.pinned {
  position: relative;
  background: var(--paper);
  box-shadow: var(--paper-shadow);
}

.pinned::before {
  content: "";
  position: absolute;
  z-index: 1;
  top: -9px;
  left: calc(50% - 11px);
  width: 22px;
  height: 22px;
  border-radius: 50%;
  background: radial-gradient(circle at 35% 30%, rgb(255 255 255 / 0.7), transparent 45%), var(--pin, #d8433f);
  box-shadow: 0 2px 3px rgb(0 0 0 / 0.4);
}

.wallpaper {
  background:
    radial-gradient(circle, #dd9fa0 3px, transparent 4px) -11px 0 / 44px 36px,
    repeating-linear-gradient(90deg, #f7ddd0 0 22px, #f2cfc2 22px 44px);
}

.caption {
  margin: 0;
  color: var(--faint-ink);
  font: 700 0.72rem/1.4 var(--font-sans);
  letter-spacing: 0.1em;
  text-transform: uppercase;
}

@media (prefers-reduced-motion: reduce) {
  *, ::before, ::after { animation: none !important; transition: none !important }
}
