.parlour { width: min(60rem, 100vw - 1rem); max-width: none; max-height: none; margin: auto; padding: 0; border: 0; border-radius: 14px; overflow: hidden; background: var(--paper); color: var(--ink) }

/* This hides the fridge, where the hearts would give the ending away. */
.parlour::backdrop { background: radial-gradient(#487a6b, #1f3d35) }

.rooms {
  display: grid;
  grid-template: "stage letter" minmax(0, 1fr) "stage ending" auto / min(25rem, 54dvh) minmax(0, 1fr);
  height: min(39rem, 100dvh - 1rem);
}

.mute { position: absolute; bottom: 0.6rem; left: 0.6rem; border-radius: 50%; background: #fff; box-shadow: var(--paper-shadow) }
.stage { position: relative; grid-area: stage; display: flex; flex-direction: column; justify-content: end }

.speech {
  position: relative;
  display: grid;
  place-items: center;
  min-height: 4.8rem;
  margin: 1rem 1.2rem;
  padding: 0.6rem 1rem;
  border-radius: 1.2rem;
  background: #fff;
  filter: drop-shadow(0 2px 2px rgb(90 40 30 / 0.3));
  font: italic 1.35rem/1.2 var(--font-heading);
  text-align: center;
  text-wrap: balance;
}

.speech::after { content: ""; position: absolute; top: calc(100% - 1px); left: 18%; width: 1.8rem; height: 1.6rem; background: inherit; clip-path: polygon(0 0, 80% 0, 100% 100%) }

.letter { grid-area: letter; overflow-y: auto; padding: 1.2rem 1.6rem 0.4rem }
h2 { margin: 0; color: #27407c; font: italic 400 1.55rem/1.3 var(--font-heading) }
aside { margin: 0.3rem 0 0.8rem; scroll-margin: 0.8rem; padding: 0.7rem 1rem; background: #fff1a8; box-shadow: var(--paper-shadow); rotate: -0.8deg }
aside p { margin: 0; font: italic 1.1rem/1.3 var(--font-heading) }

.ending { grid-area: ending; display: flex; flex-wrap: wrap; gap: 0.6rem; align-items: center; padding: 0.9rem 1.1rem 0.9rem 1.6rem; background: #f6e9cf }
h3 { margin: 0; font: 700 1.25rem/1.3 var(--font-heading) }
.tally { margin: 0; font-size: 0.85rem }
.buttons { display: flex; flex-wrap: wrap; gap: 0.5rem }
.buttons button:not(.primary) { background: #fff; box-shadow: 0 0 0 1px #d9c7a6 }
.finished { margin-left: auto }

@media (max-width: 48rem), (max-height: 32rem) {
  .speech { margin: 0.6rem; padding: 0.5rem; font-size: 1.05rem }
  .letter, .ending { padding-inline: 1rem }
}

@media (max-width: 48rem) and (orientation: portrait) {
  .rooms { grid-template: "stage" auto "letter" minmax(0, 1fr) "ending" auto / minmax(0, 1fr); height: calc(100dvh - 1rem) }
  .stage { display: grid; grid-template-columns: minmax(0, 1fr) min(48%, 24dvh); align-items: center; padding-top: 0.6rem }
  .speech::after { top: 45%; left: calc(100% - 1px); width: 1.2rem; height: 1rem; clip-path: polygon(0 0, 100% 80%, 0 100%) }
}
