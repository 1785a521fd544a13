@import "stet/look";

/* Fired clay, on warm grays. The build works out the page's other colors from this one. */
@palette { color: #a4481f; gray: warm }

:root {
  --font-heading: "Iowan Old Style", "Palatino Linotype", Palatino, Charter, Georgia, serif;
  --radius: 6px;
  --soil: light-dark(#a9793c, #b98a4c);
  --coin: #f0c24b;
  --coin-edge: #8a6410;
  --moved: light-dark(#17508f, #9cc7ff);
}

h2 { font-family: var(--font-heading); font-size: 1.3rem }
.brand { font-family: var(--font-heading); font-size: 1.15rem }
.account-link { display: flex; align-items: center; gap: .5rem; color: inherit; text-decoration: none }

/* Signing in */
.sign-in { width: 100%; max-width: 24rem; margin-inline: auto }
.sign-in-dialog { width: 24rem; padding: 0; border: 0 }
.signed-out { visibility: hidden }
.sign-in-again { width: 26rem; border: 0; background: none; box-shadow: none }
.sign-in-again[open] { display: grid; gap: 1rem }
.sign-in-again > .row { order: -1 }
.sign-in-again::backdrop { background: var(--background) }
fieldset[name=code] { display: contents }

/* The first screen */
.masthead { display: grid; grid-template-columns: repeat(auto-fit, minmax(min(100%, 22rem), 1fr)); gap: 1.25rem; align-items: center; padding-bottom: 1rem }
.masthead h1 { font-size: 2.3rem }
.masthead p { margin: 0 }
.masthead > svg { width: 100%; height: auto; border-radius: 10px }
.site-cards { display: grid; grid-template-columns: repeat(auto-fill, minmax(min(100%, 26rem), 1fr)); gap: 1.25rem }
.site-card { --gap: .7rem; align-content: start; border-top: 3px solid var(--soil) }
.site-card p { margin: 0 }
.site-card h2 { font-size: 1.5rem; overflow-wrap: anywhere }

/* Pieces that several screens share */
.narrow > form.card { max-width: none }
.excavation > header [aria-pressed=true] { background: var(--selected); color: var(--primary-text) }
.eyebrow { font-size: .75rem; font-weight: 600; letter-spacing: .06em; text-transform: uppercase; color: var(--primary-text) }
.prose { white-space: pre-line; overflow-wrap: anywhere }
.lead { font-family: var(--font-heading); font-size: 1.1rem; line-height: 1.45 }
.badge.moved { color: var(--moved); background: color-mix(in oklab, var(--moved) 12%, transparent) }
.rests { display: block; width: fit-content; margin-block: .15rem; padding: .2rem .5rem; border-radius: var(--radius); color: var(--foreground); background: var(--warning-soft) }
.layer-link { color: inherit; text-decoration: none; overflow-wrap: anywhere }
.layer-link b { color: var(--primary-text) }
.layer-link:hover { text-decoration: underline }

/* An excavation */
main.excavation { gap: 1rem }
.excavation h1 { font-size: 2rem; overflow-wrap: anywhere }

.sequence { display: grid; grid-template-columns: minmax(0, 1fr) 23rem; gap: 1.25rem; align-items: start }
.drawing { position: relative; border: 1px solid var(--border); border-radius: var(--radius); background: var(--muted) }
/* The zoom buttons have a row of their own, since a box can be anywhere in the frame. */
.drawing .zoomable { display: flex; flex-direction: column-reverse }
.drawing .zoomable-buttons { position: static; align-self: end; margin: .35rem .5rem }
/* The page scrolls to where a chosen box is at that moment, so it mustn't still be on its way. */
.sequence:has(.panel.chosen) .zoomable-fit > * { transition: none }

.panel {
  position: sticky; top: 4.5rem; display: grid; gap: 1rem; max-height: calc(100dvh - 5.5rem); overflow-y: auto;
  padding: 1.1rem; border: 1px solid var(--border); border-radius: var(--radius); background: var(--card);
}
.panel > header { display: flex; align-items: start; gap: .25rem }
.panel > header hgroup { flex: 1; min-width: 0 }
.panel h2 { font-size: 1.4rem; overflow-wrap: anywhere }
.panel :is(p, h3, ul, button, .heading) { margin: 0 }
.panel section { display: grid; gap: .4rem }
.panel h3 { font: 600 .75rem var(--font-sans); letter-spacing: .05em; text-transform: uppercase; color: var(--muted-foreground) }
.panel section > button { justify-self: start }
.heading { display: flex; align-items: center; justify-content: space-between }
.panel ul:empty { display: none }
.panel .list > li { flex-wrap: nowrap; align-items: start; padding-block: .45rem; min-height: 0 }
/* The look keeps a list's small print on one line, which would widen the whole panel. */
.panel .list small:not(.prose) { white-space: normal }

.earliest { display: grid; padding: .7rem .9rem; border-radius: var(--radius); background: var(--selected) }
.earliest strong { font: 700 1.7rem var(--font-heading) }
.earliest .was { color: var(--moved); font-weight: 600 }

.chain { margin: 0; padding: 0; list-style: none }
.chain li { position: relative; margin: 0; padding: 0 0 .45rem 1.4rem }
.chain li::before { content: ""; position: absolute; inset: .7em auto -.7em .3rem; width: 2px; background: var(--primary-text) }
.chain li::after {
  content: ""; position: absolute; top: .35em; left: 0; width: .75rem; height: .75rem; box-sizing: border-box;
  border: 2px solid var(--primary-text); border-radius: 3px; background: var(--card);
}
.chain .chain-find { padding-bottom: 0 }
.chain .chain-find::before { content: none }
.chain .chain-find::after { border: 1px solid var(--coin-edge); border-radius: 50%; background: var(--coin) }

.neighbors { display: flex; flex-wrap: wrap; gap: .35rem; margin: 0; padding: 0; list-style: none }
.neighbors li:has(button) { padding: 0 0 0 .55rem }
.neighbors li { margin: 0; display: flex; align-items: center; gap: .15rem; padding: .15rem .55rem; border-radius: var(--radius); background: var(--secondary) }

.tally { display: flex; gap: 2rem; margin: 0 }
.tally dt { font-size: .8rem; font-weight: 400; color: var(--muted-foreground) }
.tally dd { margin: 0; font: 700 1.5rem var(--font-heading) }

/* Changes and conclusions */
.section { --gap: .9rem }
.section > h2 { margin-top: .8rem }
.section > p { margin: 0 }
.section > blockquote { max-width: 48rem; margin: .5rem 0 0; padding: 0; color: inherit }
[role=tab] .badge { margin-inline-start: .35rem }
.compared-with { --gap: .4rem }
.compared-with [aria-current] { background: var(--selected); color: var(--primary-text); box-shadow: inset 0 0 0 1px var(--primary-text) }

.finding {
  display: grid; gap: .4rem; padding: .9rem 1.1rem; background: var(--card);
  border: 1px solid var(--border); border-inline-start: 4px solid var(--tone); border-radius: var(--radius);
}
.finding :is(p, h3) { margin: 0 }
.finding h3 { font: 600 1.1rem/1.35 var(--font-heading); overflow-wrap: anywhere }
.finding .eyebrow { color: var(--tone) }
.finding { --tone: var(--success) }
.finding.overturned { --tone: var(--destructive) }
.finding.edition, .finding.passage { --tone: var(--border) }
.finding.edition.current { --tone: var(--soil) }
.finding.passage h3 { font-size: 1rem }
.passage + .stats { margin-top: .8rem }
.find-note { display: block }
.finding.cause { --tone: var(--moved) }

.moved-dates { display: grid; grid-template-columns: minmax(0, 17rem) max-content minmax(0, 1fr); gap: .3rem 1.25rem; margin: .2rem 0 0; padding: 0; list-style: none }
.moved-dates li { display: grid; grid-column: 1 / -1; grid-template-columns: subgrid; align-items: baseline; margin: 0 }
.shift { display: inline-flex; align-items: center; gap: .4rem; white-space: nowrap; font-variant-numeric: tabular-nums }
.shift del { min-width: 3.6rem; color: var(--muted-foreground); background: none }
.shift ins { font-weight: 700; color: var(--moved); text-decoration: none; background: none }
.amendments > li { min-height: 0; padding-block: .45rem }

.impact { display: grid; gap: .45rem; padding: .75rem .9rem; border-radius: var(--radius); background: var(--secondary) }
.impact.overturns { background: var(--warning-soft) }
.impact p { margin: 0 }
.impact-headline { font-weight: 600 }
.impact .moved-dates { max-height: 12rem; overflow-y: auto; grid-template-columns: minmax(0, 1fr) max-content; column-gap: .5rem; font-size: .85rem }
.impact .moved-dates small { display: none }

@media (max-width: 40rem) {
  .moved-dates { grid-template-columns: minmax(0, 1fr) max-content }
  .moved-dates small { grid-column: 1 / -1 }
}

/* The team's forms */
/* It hangs from the top, so that its fields stay put as the preview under them grows. */
.form-dialog { width: 34rem; margin-top: min(6dvh, 4rem); max-height: 90dvh }
.pair { display: grid; grid-template-columns: repeat(auto-fit, minmax(11rem, 1fr)); gap: .75rem; align-items: start }
.layers-field { display: grid; gap: .35rem }
.chosen-layer { min-height: 1lh; color: var(--muted-foreground) }
.publish { display: grid; gap: .75rem; background: var(--muted) }
form:has(.form-error) .loop { display: none }  /* The server has just said the same. */
.removal { margin-inline-end: auto; color: var(--destructive) }

/* On a small screen the chosen layer covers the foot of the drawing, where it's seen at once. */
@media screen and (max-width: 56rem) {
  .sequence { grid-template-columns: minmax(0, 1fr) }
  .panel { position: static; max-height: none }
  :root:has(.panel.chosen) { scroll-padding-bottom: 62dvh }
  /* The page needs this room at its end, or the drawing's foot couldn't scroll clear of the panel. */
  .sequence:has(.panel.chosen) { padding-bottom: 62dvh }
  .panel.chosen {
    position: fixed; inset: auto 0 0; z-index: 30; max-height: 58dvh;
    border-radius: 12px 12px 0 0; box-shadow: 0 -6px 30px #0004;
  }
}

@media print {
  .panel { position: static; max-height: none }
}
