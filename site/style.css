@import "stet/look";

@palette { color: #8f3410; gray: warm }

/* The page is read at arm's length in the sun, and pressed with sticky thumbs. */
:root {
  --font-size: 17px;
  --font-heading: "Iowan Old Style", "Palatino Linotype", Georgia, "Liberation Serif", serif;
  --radius: 0.75rem;
  --butter: #5c2410;
  --straw: #ffe08a;
  --straw-dark: #f3bf45;
  --leaf: #1f5c34;
  --cream: #fff3dc;
  --background: light-dark(#fdf8ef, #1a1512);
  --secondary: light-dark(#f3e6d2, #2e2620);
}

main { overflow-wrap: break-word }
.account { text-decoration: none }
.fields { display: grid; gap: 1rem; grid-template-columns: repeat(auto-fit, minmax(8.5rem, 1fr)) }
button.big, .button.big { min-height: 3.4rem; padding-inline: 1.4rem; font-size: 1.15rem; font-weight: 700 }

/* A shift has the same colors in a list as on a ribbon. Open ones are striped too, for those who can't go by color. */
.covered { --fill: var(--butter); --ink: #fff }
.mine { --fill: var(--leaf); --ink: #fff }
.over { --fill: #ddd0c2; --ink: #4a3d33 }
.open { --fill: repeating-linear-gradient(135deg, var(--straw) 0 7px, var(--straw-dark) 7px 10px); --ink: #2b1606 }

.slots { display: grid; gap: 2px; margin: 0; padding: 0; list-style: none }
.slot { display: flex; align-items: center; gap: 0.75rem; min-height: 3.4rem; padding-inline-end: 0.5rem }
.slot::before { content: ""; flex: none; align-self: stretch; width: 1.5rem; background: var(--fill) }
.slot:first-child::before { border-start-start-radius: 0.6rem; border-start-end-radius: 0.6rem }
.slot:last-child::before { border-end-start-radius: 0.6rem; border-end-end-radius: 0.6rem }
.slot[aria-current] { background: var(--cream) }
.slot > .plain, .slot > .summary { flex: 1; display: grid; gap: 0; justify-content: start; align-content: center; align-self: stretch; min-width: 0; padding-block: 0.3rem; text-align: start }
.slot .time { font-size: 0.92rem; font-variant-numeric: tabular-nums }
.slot[aria-current] .time::after { content: " · now"; font-weight: 700 }
.slot .who { font-size: 1.1rem; font-weight: 700; overflow-wrap: anywhere }
.slot.open .who { color: var(--primary-text) }
.slot.mine .who { color: var(--leaf) }
.shifts { display: grid; gap: 0.75rem; align-content: start }
.crews { --gap: 2rem }
.slots.mine-only { margin-block: 1.5rem }
.sheet-of-choices { width: 28rem }
.sheet-of-choices h2 { font-family: var(--font-heading); font-size: 1.6rem }
.sheet-of-choices .stack > button { width: 100%; min-height: 2.75rem }
.sheet-of-choices .stack > button.big { min-height: 3.4rem }
.other-kettles .row { align-items: baseline; row-gap: 0 }
.other-kettles label { flex: 1 1 6rem; padding-block: 0.5rem; font-size: 1.15rem; overflow-wrap: anywhere }
.offers summary { font-weight: 700; color: var(--primary-text) }
.free { margin: 0 }
.phone { white-space: pre-wrap; overflow-wrap: anywhere }
.late .phone { flex-basis: 100% }
.offers button { height: auto; padding-block: 0.6rem; white-space: normal }
.holder > button { padding-block: 0.25rem }
.holder strong { flex: 1 0 6rem; font-size: 1.15rem; overflow-wrap: anywhere }

.kettle { display: grid; grid-template-columns: minmax(0, 1fr); gap: 0.75rem; container-type: inline-size }
.kettle > *, .kettle p, .prompt p, .sheet-of-choices p { margin: 0 }
.kettle > header, .kettle > footer { padding: 0 }
.kettle > header { display: flex; flex-wrap: wrap; align-items: baseline; justify-content: space-between; gap: 0 1rem }
.kettle > header h2 { font-family: var(--font-heading); font-size: 1.6rem; color: var(--primary-text) }
.kettle .needs { flex: 1 1 14rem }
.outlook { display: flex; flex-wrap: wrap; align-items: end; justify-content: space-between; gap: 0.75rem 2rem }
.outlook > p { display: grid }
.outlook .lead { font-size: 1.25rem; font-weight: 600 }
.outlook .headline { font: 700 clamp(2rem, 18cqw, 5rem) / 1.05 var(--font-heading); font-variant-numeric: lining-nums; letter-spacing: -0.02em; color: #2b1606 }
.outlook.calm .headline { color: var(--leaf) }
.outlook.pressing .headline { color: var(--primary) }
.outlook .row:empty { display: none }
@container (width < 30rem) {
  .outlook .row, .outlook .row > *, .kettle > footer > * { flex: 1 1 auto }
  .kettle .needs { flex-basis: 100% }
  .kettle > footer > :is(button, a) { min-height: 2.75rem; padding-inline: 0.5rem }
  .kettle > footer > button svg { width: 0; margin-inline-end: -0.4rem }
}

.paddle, .prompt { display: flex; flex-wrap: wrap; align-items: center; gap: 0.75rem 1rem; border-radius: var(--radius) }
.paddle { padding: 0.75rem 1rem; background: var(--cream) }
.paddle .since { display: inline-block }
.paddle > button, .holder > button { max-width: 100%; height: auto; white-space: normal; overflow-wrap: anywhere }
.paddle > button, .prompt > button:not(.primary) { padding-block: 0.5rem; background: #fff; box-shadow: inset 0 0 0 2px var(--butter) }
.paddle strong, .prompt strong { font-size: 1.25rem }
.paddle > :first-child, .prompt > :first-child { flex: 99 1 16rem }
.paddle > button, .prompt > button, .prompt > .button { flex: 1 1 auto }
.prompt { padding: 1rem 1.25rem; border: 2px solid var(--straw-dark); background: #fff1c7 }
.prompt > p { display: grid; gap: 0.2rem }
.prompt.quiet { border-color: var(--border); background: var(--card) }
.prompt.on-duty { border-color: var(--leaf); background: var(--leaf); color: #fff }

.inline-form { flex-wrap: nowrap; align-items: end; max-width: 28rem }
.inline-form > button { align-self: end; margin: 0 }
.inline-form > div { flex: 1; min-width: 0 }
.absences small { white-space: normal }
.kettle .stats { display: flex; flex-wrap: wrap; gap: 0.75rem 2.5rem }
.kettle .stats > div { padding: 0; border: 0 }
.kettle .stats dd { font-size: 1.6rem; white-space: nowrap }
.shelf { display: flex; flex-wrap: wrap; color: var(--butter) }
.shelf svg { width: 2.75rem; height: 2.75rem; stroke-width: 1.2 }
.shelf .glass { fill: var(--primary) }
.shelf .lid { fill: var(--straw) }
.shares tr:has(.me) { --row-background: #fff1c7 }
.shares small { display: block }
.shares .me { font-weight: 700 }

.welcome {
  display: flex; flex-wrap: wrap; gap: 2rem 4rem; align-items: center; align-content: center;
  min-height: 100dvh; max-width: 62rem; margin-inline: auto; padding: 1.5rem;
}
.welcome hgroup { flex: 1 1 20rem; display: grid; gap: 0.75rem }
.welcome hgroup svg { width: 3.5rem; height: 3.5rem; color: var(--primary) }
.welcome h1 { font-size: clamp(2.4rem, 7vw, 4rem); line-height: 1.05; color: var(--butter) }
.welcome hgroup p { font-size: 1.15rem; color: var(--foreground) }

.sign-in { width: 100%; max-width: 24rem; margin-inline: auto }
.signed-out { visibility: hidden }
.sign-in-again { width: 26rem; border: 0; background: none; box-shadow: none }
.sign-in-again[open] { display: grid; gap: 1rem }
.sign-in-again > .row { order: -1 }
.sign-in-again::backdrop { background: var(--background) }
fieldset[name=code] { display: contents }
