@import "stet/look";

@palette { color: #9c3b2e; gray: warm }

:root {
  --ink: #33281c;
  --faded: #6a5a43;
  --crimson: #9c3b2e;
  --parchment: #f4ead0;
  --book-width: clamp(20rem, 30vw, 29rem);
  --radius: 6px;
  --font-size: 16px;
  --font-sans: "Iowan Old Style", "Palatino Linotype", Palatino, Georgia, "Liberation Serif", serif;
  --font-heading: var(--font-sans);
}

body { margin: 0; background: var(--parchment); color: var(--ink) }
main { display: grid; grid-template-columns: minmax(0, 1fr) var(--book-width); height: 100dvh }

.island { position: relative; overflow: hidden; background: #3f8fa3 }

.island canvas { position: absolute; inset: 0; width: 100%; height: 100% }

#life { cursor: pointer; touch-action: none; outline-offset: -3px }

.title { position: absolute; inset: 1rem auto auto 1.4rem; color: #fffaf0; text-shadow: 0 1px 6px #0d2f3bb0; pointer-events: none }
.title h1 { margin: 0; font-size: 0.75rem; letter-spacing: 0.2em; text-transform: uppercase }
.title h2 { margin: 0; font-size: clamp(1.5rem, 2.8vw, 2.6rem); line-height: 1.15 }
.title p { margin: 0; font-style: italic }

.caption {
  position: absolute;
  inset: auto 0.75rem 4rem;
  width: fit-content;
  margin: 0;
  padding: 0.3rem 0.75rem;
  border-radius: 8px;
  background: #12333fc8;
  color: #fffaf0;
  line-height: 1.3;
  pointer-events: none;
}

.toolbar {
  position: absolute;
  inset: auto auto 0.75rem 0.75rem;
  display: flex;
  padding: 0.2rem;
  border-radius: 8px;
  background: var(--parchment);
  box-shadow: 0 2px 10px #0d2f3b60;
}

.toolbar button:hover, .toolbar [aria-pressed=true], .toolbar [aria-expanded=true] { background: #dfcb98 }
.toolbar hr { height: auto; margin: 0.3rem 0.2rem; border: 0; border-left: 1px solid #cdbb92 }

.guidebook {
  overflow-y: auto;
  scrollbar-gutter: stable;
  scrollbar-width: thin;
  padding: 0.75rem 0.6rem 1rem 1.1rem;
  border-left: 6px solid #6d2a21;
  background: linear-gradient(90deg, #5a3d1730, transparent 1.2rem), var(--parchment);
  color: var(--ink);
}

.guidebook [role=tabpanel] { margin: 0; padding: 0.7rem 0 0 }
.guidebook [role=tablist] { justify-content: space-between }
[role=menu], dialog { background: #fbf5e4 }
.help h3 { margin: 0.6rem 0 0.2rem; font-size: 1.1rem }
.help p { margin: 0 0 0.7rem }
.zoom button { background: var(--parchment); color: var(--ink) }

/* The plan mustn't slide under a pointer that's drawing on it. So the browser may neither scroll to
   follow a part that changes, nor run out of page when the key gets shorter. */
.guidebook { overflow-anchor: none }
.under-plan { min-height: 100vh }

/* Toasts show over the sea, and let a click through to the island behind them. */
.toasts { --toasts-inset: 0.75rem calc(var(--book-width) + 0.75rem) auto auto }
.toasts, .toast { pointer-events: none }
.toast { background: var(--parchment); line-height: 1.25 }
.toast button { pointer-events: auto }

@media (max-width: 800px) {
  .title { inset: 0 0 auto; padding: 0.6rem 0.9rem 1.5rem; background: linear-gradient(#12333fb0, transparent) }
  .zoom { display: none }
  .caption { font-size: 0.85rem }
  .toasts { --toasts-inset: auto 0.5rem 0.5rem }
  main { display: block; height: auto }
  .island { height: 68dvh; min-height: 22rem }
  .guidebook { border-left: 0; border-top: 6px solid #6d2a21; background: var(--parchment) }
}
