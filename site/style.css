@import "stet/look";

/* The green of an old library van, on warm paper, with a book face for headings. */
@palette { color: #2f6b4a; gray: warm }

:root {
  --font-heading: "Iowan Old Style", "Palatino Linotype", Charter, Georgia, serif;
  --font-size: 15px;
}

.brand { font-family: var(--font-heading) }
.short-form { max-width: 28rem }
.full-form { max-width: none }
.pair { display: grid; grid-template-columns: repeat(2, minmax(0, 1fr)); gap: 1rem }
.grow { flex: 1 }
.columns { --gap: 2.5rem }
.list > li { align-items: center; gap: 0.5rem 0.75rem }
.alert { max-width: none }
.alert a { color: inherit; font-weight: 600 }
form > p { margin: 0 }

/* A question may have a list, which scrolls by itself so that its top and the buttons both show. */
dialog.confirm p { max-height: 55dvh; overflow-y: auto; overflow-wrap: anywhere; white-space: pre-line }

/* A question holds still, since src/stray_taps.stet begins its second again whenever it moves. */
dialog.confirm { animation: none }
.confirm-buttons { margin-block-end: 0 }

/* The look dims a button that's settling, but not a menu. */
[role=menu][data-settling] { opacity: 0.45 }

/* Any rule here overrides the look, which draws a field's refusal as an error. */
small:where(:not(.field-error)) { color: var(--muted-foreground) }

/* The look mutes the small print in a list, which is where a trip's form opens. */
.list .field-error { color: var(--destructive) }

.sign-in { width: calc(100% - 2rem); max-width: 26rem; margin: 12vh auto 2rem }
.sign-in .emblem { width: 2.75rem; height: 2.75rem; color: var(--primary-text) }
.signed-out { visibility: hidden }
.sign-in-again { width: 28rem; border: 0; background: none; box-shadow: none }
.sign-in-again[open] { display: grid; gap: 1rem }
.sign-in-again > .row { order: -1 }
.sign-in-again > .sign-in { width: 100%; margin: 0 }
.sign-in-again::backdrop { background: var(--background) }

/* A trip, with its jobs under it. */
.trip-card { display: block; padding: 0; overflow: clip }
.trip-card > header { display: flex; flex-wrap: wrap; align-items: center; gap: 0.75rem 1rem; margin: 0; padding: 1rem 1.25rem }
.trip-card > header > svg { width: 3.25rem; height: 2rem }
.trip-card > header > hgroup { flex: 1 1 13rem }
.trip-card h2 { font-family: var(--font-heading); font-size: 1.35rem }
.loading { width: 10rem; color: var(--muted-foreground); font-weight: 400 }

.jobs { margin: 0; padding: 0; list-style: none }
.jobs.settled { background: color-mix(in srgb, var(--primary) 5%, transparent) }
.job { display: flex; flex-wrap: wrap; align-items: center; gap: 0.5rem 1.25rem; margin: 0; padding: 0.75rem 1.25rem; border-top: 1px solid var(--border) }
.job-text { flex: 1 1 14rem; display: grid; justify-items: start; min-width: 0; overflow-wrap: anywhere }
.job-text b { color: var(--foreground); font-weight: 500 }
.job-title { color: inherit; font-weight: 600; text-decoration: none }
.job-title:hover { text-decoration: underline }
.frequency { display: flex; align-items: center; gap: 0.3em; color: var(--primary-text); font-weight: 500 }
.next-box { font-weight: 600 }
.job-text > .next-box { margin-block-start: 0.25rem }
.job-note { font-style: italic }
.job-stage { width: 8.5rem }
.job-stage .status { white-space: normal }
.job-buttons { display: flex; justify-content: end; gap: 0.25rem }
.job-buttons > .primary { flex-shrink: 1; height: auto; line-height: 1.2; white-space: normal }
.job > .job-buttons { min-width: 11.5rem; margin-inline-start: auto }

.wait { --tone: var(--primary-text); display: grid; gap: 0.3rem; width: 14rem; max-width: 100%; color: var(--muted-foreground); font-size: 0.85rem }
.wait.long { --tone: light-dark(#a15c07, #f0b35b) }
.wait.endless { --tone: light-dark(#b42318, #ff9288) }
.wait b { color: var(--tone); font-size: 1rem }
.wait-bar { display: grid; height: 0.375rem; border-radius: 1rem; background: var(--muted) }
.wait-bar > span { border-radius: inherit; background: var(--tone) }
.endless .wait-bar > span { background: repeating-linear-gradient(-45deg, var(--tone) 0 5px, transparent 5px 8px) }

@media (width < 60rem) {
  .job-text { flex-basis: 100% }
}

@media (40rem <= width < 60rem) {
  .brand { line-height: 1.1 }
}

/* The bar is along the top here, with no room for its links' icons. */
@media (48rem < width < 60rem) {
  .shell > header > nav svg { display: none }
}

@media (width < 40rem) {
  .stats { grid-template-columns: repeat(4, auto); gap: 0.75rem }
  .stats dt { font-size: 0.75rem }
  .stats dd { font-size: 1.5rem }
  .job, .trip-card > header { column-gap: 0.75rem; padding-inline: 0.875rem }
  .job > .wait, .loading { flex-basis: 100% }
  .job-stage { flex: 1 }
  .job > .job-buttons { min-width: 0 }
}

@media print {
  .job-buttons { display: none }
}
