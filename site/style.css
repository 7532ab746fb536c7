@import "stet/look";

/* The blue of a screen's pixel. Amber, as in a reagent bottle's glass, is kept for what's held back. */
@palette { color: #2f55d4; gray: cool }

/* A name or a lot number can be 80 characters with no space, and is shown all over the page. */
body { overflow-wrap: anywhere }
.list small { white-space: normal }
td.wrap { min-width: 5rem }

/* The bar has one line, so the reader's own name is the only one that's cut short. */
.shell > header { overflow-wrap: normal }
.account .wide-only { max-width: 11vw; overflow: hidden; text-overflow: ellipsis }

.account { display: flex; align-items: center; gap: .5rem; color: inherit; text-decoration: none }
.alert { max-width: none }
.refusal { display: grid; gap: 1rem; justify-items: center; padding: 4rem 1.5rem; text-align: center }
.short-form { max-width: 28rem }

.lobby { display: grid; grid-template-columns: repeat(auto-fit, minmax(min(20rem, 100%), 1fr)); gap: 2rem 4rem; align-content: center; align-items: center; max-width: 58rem; min-height: 100dvh; margin-inline: auto; padding: 1.5rem }
.lobby .mark { width: 6rem }
.lobby .app-name { font-size: 2rem; font-weight: 700; line-height: 1.15; letter-spacing: -.02em }
.sign-in { width: 100%; max-width: 24rem; margin-inline: auto }
.signed-out, .signed-out dialog { visibility: hidden }
.sign-in-again { width: 26rem; border: 0; background: none; box-shadow: none }
.sign-in-again[open] { display: grid; gap: 1rem }
.sign-in-again > .row { order: -1 }
.sign-in-again::backdrop { background: var(--background) }
fieldset[name=code] { display: contents }

:root {
  --free: light-dark(#5b7cf0, #6f8dff);
  --booked: light-dark(#1f8f7a, #4fd1b5);
  --held: light-dark(#e9a020, #f2b340);
  --locked: light-dark(#aab2c2, #5d6678);
}

/* A word with the color that stands for it in the drawings. */
.key::before { content: ""; display: inline-block; width: .625em; height: .625em; margin-inline-end: .4em; border-radius: 2px }
.key.free::before { background: var(--free) }
.key.booked::before { background: var(--booked) }
.key.held::before { background: var(--held) }
.key.locked::before { background: var(--locked) }

.shelf { display: grid; grid-template-columns: repeat(auto-fill, minmax(min(19rem, 100%), 1fr)); gap: 1rem; padding: 0; list-style: none }

.own-booking { margin: 0; font-size: .875rem }

.form-dialog { width: 34rem }
.too-late { position: sticky; bottom: 0 }
.pair { display: grid; grid-template-columns: repeat(auto-fit, minmax(8.5rem, 1fr)); gap: .75rem 1rem; align-items: start }

/* Radio buttons whose labels are boxes. */
.choices { display: grid; gap: .5rem; padding: 0; border: 0 }
.choices label { display: flex; align-items: center; gap: .75rem; padding: .5rem .75rem; border: 1px solid var(--border); border-radius: var(--radius); cursor: pointer }
.choices label:has(:checked) { border-color: var(--primary); background: color-mix(in srgb, var(--primary) 7%, transparent) }
.choices small { display: block; color: var(--muted-foreground) }
.choices .limit { margin-inline-start: auto; white-space: nowrap; font-variant-numeric: tabular-nums }
header > input[type=search] { margin: 0; flex: 0 1 15rem; width: auto; min-width: 8rem }
.portions legend { font-weight: 600 }
.portions { display: grid; gap: .75rem; min-width: 0; padding: 0; border: 0 }

.two-lines .status { font-weight: 600 }
.two-lines small { display: block; color: var(--muted-foreground) }
