.ribbon { position: relative; margin-top: 0.4rem }
ol { display: flex; gap: 2px; height: 5.5rem; margin: 0; padding: 0; list-style: none; border: 2px solid var(--butter); border-radius: 0.8rem; overflow: hidden; background: #fff }
ol li { flex-basis: 0; min-width: 0; container-type: inline-size; background: var(--fill) }
button { display: grid; place-items: center; width: 100%; height: 100%; min-height: 0; padding: 0; border-radius: 0; overflow: hidden; color: var(--ink); font-size: clamp(0.85rem, 22cqw, 1.25rem); font-weight: 700; white-space: nowrap; outline-offset: -4px }
button:hover { background: #ffffff30 }
button span { max-width: 100%; max-height: 4.8rem; overflow: hidden; text-overflow: ellipsis }

/* A name turns on its side in a narrow turn, and goes when there's no room even for that. */
@container (width < 3.3rem) {
  button span { writing-mode: vertical-rl; rotate: 180deg; line-height: 1.1; font-size: min(1rem, 85cqw) }
  .open button span, .over button span { font-weight: 400 }
}
@container (width < 2rem) { .open button span { color: transparent } }
@container (width < 0.7rem) { button span { color: transparent } }

.now { position: absolute; top: -0.7rem; translate: -50%; border: 0.65rem solid transparent; border-top: 1.3rem solid #111; filter: drop-shadow(0 2px 0 #fff); pointer-events: none }

.hours { position: relative; height: 1.6rem }
.hours span { position: absolute; top: 0.25rem; translate: -50%; font-size: 0.85rem; font-weight: 600; white-space: nowrap }

.legend { display: flex; flex-wrap: wrap; gap: 0.5rem 1.25rem; padding: 0; list-style: none; font-size: 0.9rem }
.legend li { display: flex; align-items: center; gap: 0.4rem; margin: 0 }
.legend li::before { content: ""; width: 1.1rem; height: 1.1rem; border-radius: 0.25rem; background: var(--fill) }
