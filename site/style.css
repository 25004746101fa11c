@import "stet/look";

@palette { color: #8f3410; gray: warm }

/* The page is read at arm's length in the sun, and pressed with sticky thumbs. */
:root {
  --font-size: 17px;
  --font-heading: "Iowan Old Style", "Palatino Linotype", Georgia, "Liberation Serif", serif;
  --radius: 0.75rem;
  --butter: #5c2410;
  --straw: #ffe08a;
  --straw-dark: #f3bf45;
  --leaf: #1f5c34;
  --cream: #fff8ec;
}

.account { text-decoration: none }
.fields { display: grid; gap: 1rem; grid-template-columns: repeat(auto-fit, minmax(8.5rem, 1fr)) }

.welcome {
  display: flex; flex-wrap: wrap; gap: 2rem 4rem; align-items: center; align-content: center;
  min-height: 100dvh; max-width: 62rem; margin-inline: auto; padding: 1.5rem;
}
.welcome hgroup { flex: 1 1 20rem; display: grid; gap: 0.75rem }
.welcome hgroup svg { width: 3.5rem; height: 3.5rem; color: var(--primary) }
.welcome h1 { font-size: clamp(2.4rem, 7vw, 4rem); line-height: 1.05; color: var(--butter) }
.welcome hgroup p { font-size: 1.15rem; color: var(--foreground) }

.sign-in { width: 100%; max-width: 24rem; margin-inline: auto }
.signed-out { visibility: hidden }
.sign-in-again { width: 26rem; border: 0; background: none; box-shadow: none }
.sign-in-again[open] { display: grid; gap: 1rem }
.sign-in-again > .row { order: -1 }
.sign-in-again::backdrop { background: var(--background) }
fieldset[name=code] { display: contents }
