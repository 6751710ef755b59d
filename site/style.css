@import "stet/look";

/* Red, amber and green are kept for the clocks, so the app's own color is none of them. */
@palette { color: #5b4b9e; gray: warm }

:root {
  --left-out: light-dark(#a8326e, #f09ac4);
  --radius: 0.7rem;
  --font-heading: "Iowan Old Style", Charter, "Bitstream Charter", Georgia, serif;
}

.short-form { max-width: 28rem }
.form-dialog { width: 30rem }
.draft-warnings:empty { position: absolute }
.draft-warnings[aria-busy=true] { opacity: 0.5 }

.welcome { display: grid; grid-template-columns: repeat(auto-fit, minmax(min(100%, 20rem), 1fr)); gap: 2rem 3rem; place-content: center; align-items: center; max-width: 58rem; min-height: 90dvh; margin: auto; padding: 1.5rem }
.welcome > :first-child { font-size: 1.1rem }
.welcome > :first-child > svg { width: 3.5rem; height: 3.5rem; color: var(--primary-text) }
.welcome h1 { font-size: clamp(1.9rem, 5vw, 2.75rem); line-height: 1.1 }
.sign-in { width: 100%; max-width: 24rem; margin-inline: auto }
.signed-out { visibility: hidden }
.sign-in-again { width: 26rem; border: 0; background: none; box-shadow: none }
.sign-in-again[open] { display: grid; gap: 1rem }
.sign-in-again > .row { order: -1 }
.sign-in-again::backdrop { background: var(--background) }
fieldset[name=code] { display: contents }

.cards { display: grid; gap: 1rem; grid-template-columns: repeat(auto-fill, minmax(min(100%, 20rem), 1fr)); padding: 0; list-style: none }
.home { align-content: start; --gap: 0.5rem }
.home > header { flex-wrap: nowrap; --gap: 0.25rem }
.home hgroup { flex: 1 }
.picker { --gap: 0.375rem }
.home .list > li { gap: 0.25rem 0.5rem }
.add-child { border: 1px dashed var(--input); color: var(--muted-foreground) }
.departed { background: var(--muted) }
.group-panel { --gap: 2rem }

.is-overdue { --clock: light-dark(#c2372b, #f2877c) }
.is-due_soon { --clock: light-dark(#c07f0a, #e9b949) }
.is-on_track { --clock: light-dark(#2f855a, #68c796) }
.is-same_home { --clock: var(--primary-text) }
.is-kept_apart { --clock: var(--muted-foreground) }

.summary { --column-width: 22rem; --gap: 1rem; align-items: stretch }
.summary .card { --gap: 0.5rem }
.summary h2 { font: 700 1.35rem/1.25 var(--font-heading); overflow-wrap: anywhere }
.eyebrow { display: flex; align-items: center; gap: 0.4rem; color: var(--primary-text); font-size: 0.85rem; font-weight: 600 }

/* A list whose rows have a date's tile, some text and then buttons. */
.dated > li { flex-wrap: wrap; align-items: start; column-gap: 1rem }
.dated > li > .stack { flex: 1 1 12rem; --gap: 0.2rem; white-space: pre-line; overflow-wrap: anywhere }
.dated > li > .row { margin-inline-start: auto; --gap: 0.25rem }
.plans { padding: 0.4rem 1.25rem }
.plans .status { white-space: normal }
.is-off > .stack > :is(b, p) { color: var(--muted-foreground); text-decoration: line-through }

/* A printed report has the group's name, and nothing else from around it. */
@media print {
  .shell:has(.report-title) > header,
  main:has(.report-title) > :not(header, .group-panel),
  main:has(.report-title) > header :is(p, button) { display: none }
}
