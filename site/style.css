@import "stet/look";

/* Green, amber and red say how a check stands, so the app's own color is none of them. */
@palette { color: #4a4fd1; gray: cool }

/* Signing in */
.entrance { max-width: 28rem; padding-top: 10vh }
.entrance > hgroup { text-align: center; text-wrap: balance }
.entrance-brand { display: flex; gap: .5rem; align-items: center; justify-content: center; color: var(--primary-text); font-size: 1.3rem; font-weight: 650 }
.entrance h1 { font-size: 1.25rem }
.refusal { max-width: 32rem; margin: 10vh auto }
.refusal h1 { font-size: 1.25rem }
.sign-in { width: 100%; max-width: 24rem; margin-inline: auto }
.signed-out { visibility: hidden }
.sign-in-again { width: 26rem; border: 0; background: none; box-shadow: none }
.sign-in-again[open] { display: grid; gap: 1rem }
.sign-in-again > .row { order: -1 }
.sign-in-again::backdrop { background: var(--background) }
fieldset[name=code] { display: contents }

/* Parts that several screens use */
.columns > section { padding: 1.25rem; border: 1px solid var(--border); border-radius: calc(var(--radius) + 4px); background: var(--card) }
.columns > section > *, .columns > section form { margin-block: 0; max-width: none }
.columns, .timeline, .check-group, .filters { margin-top: 1.5rem }
.columns.setup { --column-width: 26rem }
.columns { gap: 1.25rem; align-items: start }
.list > li { align-items: center; gap: .6rem }
.short-form { max-width: 30rem }
.inline-form { flex-grow: 1; flex-wrap: nowrap; align-items: start }
.inline-form > :first-child { flex: 1; min-width: 0 }
/* Anything that people type may be one long word, such as an address. */
h1, h2, p, .list, .facts, .tester, .history .wrap, .check-heading, .release-cards, .typed, .platform-lines, .area-choices, .preview { overflow-wrap: anywhere }
.typed { white-space: pre-wrap }
/* This hangs from the top, so that its boxes stay under the pointer as a preview grows. */
dialog.roomy { width: 38rem; max-height: 92dvh; margin-top: 4dvh }
.area-badges { display: inline-flex; flex-wrap: wrap; gap: .25rem }
.area-badges .badge, .to-go .badge, dialog button.danger { max-width: 100%; height: auto; white-space: normal; overflow-wrap: anywhere }
.area-choices { display: flex; flex-flow: row wrap; gap: .5rem }
.area-choices label { padding: .4rem .75rem; border: 1px solid var(--border); border-radius: var(--radius); cursor: pointer }
.area-choices label:has(:checked) { border-color: var(--primary); background: color-mix(in srgb, var(--primary) 10%, transparent) }
.area-choices .field-error { order: 1; flex-basis: 100% }
.person { display: inline-flex; gap: .5rem; align-items: center; color: inherit; text-decoration: none }

/* How a check stands */
.is-passed { --tone: var(--success-mark); --tone-ink: var(--success); --tone-soft: var(--success-soft) }
.is-reopened { --tone: var(--warning-mark); --tone-ink: var(--warning); --tone-soft: var(--warning-soft) }
.is-failed { --tone: var(--destructive); --tone-ink: var(--destructive); --tone-soft: var(--destructive-soft) }
.is-untested { --tone: var(--input); --tone-ink: var(--muted-foreground); --tone-soft: var(--secondary) }
.mark { display: inline-grid; flex: none; place-items: center; width: 1.6rem; height: 1.6rem; border-radius: 50%; background: var(--tone); color: var(--background) }
.mark svg { width: .95rem; height: .95rem; stroke-width: 3 }
.progress-bar { display: block; width: 100%; height: .6rem; border-radius: 1rem; background: var(--accent) }
.progress-bar rect { fill: var(--tone) }
.progress-bar .is-untested { fill: var(--accent) }
.mark, .progress-bar, .tally { print-color-adjust: exact }
.tally { display: flex; flex-wrap: wrap; gap: .25rem 1.25rem; margin: 0; padding: 0; list-style: none; color: var(--muted-foreground) }
.tally li { margin: 0 }
.tally li::before { content: ""; display: inline-block; width: .55rem; height: .55rem; margin-inline-end: .4rem; border-radius: 50%; background: var(--tone) }
.tally strong { color: var(--foreground) }
.verdict { display: flex; gap: .75rem; align-items: center; padding: .75rem 1rem; border-radius: var(--radius); background: var(--tone-soft) }
.verdict strong { color: var(--tone-ink) }
.reason { color: var(--muted-foreground); font-size: .92em }
.note { padding-inline-start: .6rem; border-inline-start: 2px solid var(--border); font-size: .92em }

/* The list of releases */
.release-cards { display: grid; grid-template-columns: repeat(auto-fill, minmax(min(21rem, 100%), 1fr)); gap: 1rem; padding: 0; list-style: none }
.release-cards > li { position: relative; margin: 0; align-content: start }
.release-cards > li:hover { border-color: var(--primary) }
.release-cards a { color: inherit; text-decoration: none }
.release-cards a::after { content: ""; position: absolute; inset: 0 }

/* The frame round a release's screens */
.release-nav { display: flex; gap: 1.5rem; overflow-x: auto; box-shadow: inset 0 -1px var(--border) }
.release-nav a { padding: .6rem 0; border-bottom: 2px solid transparent; color: var(--muted-foreground); font-weight: 500; text-decoration: none; white-space: nowrap }
.release-nav a:hover, .release-nav a[aria-current] { color: var(--foreground) }
.release-nav a[aria-current] { border-color: var(--primary) }
.under-test { display: flex; gap: .5rem; align-items: center; color: var(--muted-foreground); white-space: nowrap }
.under-test select { width: auto; color: var(--foreground); font-weight: 600 }
.alert.notice { display: flex; flex-wrap: wrap; gap: .5rem; align-items: center }
.alert.notice p { flex: 1 1 14rem; max-width: none }

/* The checklist */
.readiness h2 { font-size: 1.2rem }
.readiness.all-clear { border-color: var(--success-mark); background: var(--success-soft) }
.to-go { display: flex; flex-wrap: wrap; gap: .4rem; margin: 0; padding: 0; list-style: none }
.to-go li { margin: 0 }
.whats-new { padding-top: .9rem; border-top: 1px solid var(--border) }
.filters > :is(input, select) { width: auto; flex: 1 1 9rem; min-width: 0; max-width: 14rem }
.check-group > h2 { display: flex; gap: .5rem; align-items: center; margin-bottom: .6rem; font-size: 1rem }
.checks { margin: 0; padding: 0; border: 1px solid var(--border); border-radius: var(--radius); background: var(--card); list-style: none }
.check-row { display: flex; flex-wrap: wrap; gap: .5rem .75rem; align-items: center; margin: 0; padding: .75rem 1rem }
.check-row + .check-row { border-top: 1px solid var(--border) }
.check-text { display: grid; flex: 1 1 15rem; gap: .2rem; min-width: 0 }
.check-heading { display: flex; flex-wrap: wrap; gap: .25rem .6rem; align-items: center }
.check-heading > a { color: inherit; font-weight: 600; text-decoration: none }
.check-heading > a:hover { text-decoration: underline }
.checks > .dropped { filter: grayscale(1) }
.result-buttons { --gap: .4rem }
.platform-lines { margin: 0; padding: 0; list-style: none }
.checks .platform-lines { flex: 1 1 100%; min-width: 0; padding-inline-start: 2.35rem }
.platform-lines > li { display: flex; flex-wrap: wrap; gap: .4rem .6rem; align-items: start; margin: 0; padding-block: .5rem; border-top: 1px solid var(--border) }
.platform-lines > li:last-child { padding-bottom: 0 }
.platform-lines .check-text { flex-basis: 12rem }
.platform-lines .mark { width: 1.3rem; height: 1.3rem }
.platform-lines .mark svg { width: .8rem; height: .8rem }
.platform-lines p { margin: 0 }
.platform-lines form { flex: 1 1 100%; gap: .5rem; padding-block: .4rem .6rem }
.results > li { align-items: start }
.results > li:has(.outdated) .mark { background: var(--input) }
@media (width < 40rem) {
  .check-row { align-items: start }
  .tester { align-self: center; margin-inline-start: 2.35rem }
  .result-buttons { margin-inline-start: auto }
}
.check-title { font-size: 1.3rem }

/* Candidates */
.timeline { max-width: 50rem; padding: 0; list-style: none }
.timeline > li { --gap: .6rem; position: relative; margin: 0 0 0 .5rem; padding: 0 0 2rem 1.5rem; border-inline-start: 2px solid var(--border) }
.timeline > li:last-child { border-color: transparent }
.timeline > li::before { content: ""; position: absolute; inset-inline-start: -8px; width: 14px; height: 14px; border: 2px solid var(--input); border-radius: 50%; background: var(--background) }
.timeline > .newest::before { border-color: var(--primary); background: var(--primary) }
.timeline > li > .row { min-height: 2rem; margin-top: calc(7px - 1rem) }
.facts { display: grid; grid-template-columns: 5.5rem 1fr; gap: .5rem; align-items: baseline; margin: 0 }
.facts dt { color: var(--muted-foreground) }
.facts dd { --gap: .5rem; min-width: 0; margin: 0 }
.facts .tick-menu { border: 1px solid var(--primary); background: var(--card); color: var(--primary-text) }
.facts .tick-menu:hover { background: var(--accent) }
.facts .links { display: grid; gap: .25rem; justify-items: start }
.preview { padding: .75rem 1rem; border-radius: var(--radius); background: var(--tone-soft, var(--secondary)) }
.preview p { font-weight: 600 }
.preview ul { max-height: 8rem; margin: .4rem 0 0; overflow-y: auto }

/* The history grid */
.history a { color: inherit; font-weight: 500; text-decoration: none }
.history a:hover { text-decoration: underline }
.history td.step-cell { min-width: 6rem; padding-inline: 0 }
.step { position: relative; display: flex; gap: .25rem; align-items: center; height: 1.6rem }
.step > .mark:nth-child(2) { margin-inline-start: .6rem }
.step::after { content: ""; flex: 1; border-top: 3px solid var(--tone) }
.step:is(.is-reopened, .is-untested)::after { border-top-style: dotted }
.step.is-untested::after { opacity: .4 }
@media (width < 40rem) {
  .history td.step-cell { min-width: 4rem }
  .history .mark { width: 1.25rem; height: 1.25rem }
}
.legend { display: flex; flex-wrap: wrap; gap: .5rem 1rem; padding: 0; color: var(--muted-foreground); list-style: none }
.legend li { display: flex; gap: .4rem; align-items: center; margin: 0 }
.legend .step { width: 1.75rem }

/* Activity */
.activity { max-width: 50rem }
.activity p { flex: 1 1 10rem }
