header { display: flex; flex-wrap: wrap; gap: 0.8rem 1.5rem; align-items: center; justify-content: space-between; margin-bottom: 1.6rem }

/* The title is spelled in plastic fridge letters. */
h1 {
  margin: 0;
  font: 900 clamp(1.2rem, 6vw, 2.2rem)/1.15 "Arial Rounded MT Bold", ui-rounded, Arial, sans-serif;
  letter-spacing: 0.01em;
  text-shadow: 0 -1px 0 rgb(255 255 255 / 0.7), 1px 2px 0 rgb(20 40 35 / 0.6), 2px 4px 4px rgb(0 0 0 / 0.2);
  text-transform: uppercase;
}

h1 span { display: inline-block; color: #dd3a35; white-space: pre; -webkit-text-stroke: 0.045em }
h1 span:nth-child(5n + 2) { color: #2f74c0 }
h1 span:nth-child(5n + 3) { color: #f08a1d }
h1 span:nth-child(5n + 4) { color: #8a48a8 }
h1 span:nth-child(5n) { color: #27904e }
h1 span:nth-child(3n) { rotate: 5deg; translate: 0 1px }
h1 span:nth-child(4n + 1) { rotate: -5deg; translate: 0 -1px }

p { margin: 0.25rem 0 0; color: #1d4a3d; font: italic 1.1rem var(--font-heading) }

nav { display: grid; flex: 0 1 31rem; grid-template-columns: repeat(8, minmax(0, 1fr)); gap: 0.45rem }
nav button { display: block; min-width: 0; padding: 3px; border-radius: 2px; background: #fff; box-shadow: var(--paper-shadow); rotate: -2deg; font-size: 0.75rem; line-height: 1; text-align: center; transition: scale 0.15s }
nav button:nth-child(even) { rotate: 2deg }
nav button:hover { scale: 1.08 }
nav button[aria-current="true"] { box-shadow: 0 0 0 3px var(--berry), var(--paper-shadow) }
img { display: block; width: 100%; aspect-ratio: 1; margin-bottom: 3px }
