@import "stet/look";

@palette { color: #14508c; gray: cool }

:root {
  --font-heading: "Iowan Old Style", "Palatino Linotype", Palatino, Georgia, serif;
  --navy: #0d2742;
  --brass: #e8c170;
}

/* The frame */
.brand { font-family: var(--font-heading); font-size: 1.1rem }
.account { display: flex; align-items: center; gap: .5rem; color: inherit; text-decoration: none }
section:not(.card) { border-top-color: var(--border) }

/* Forms and tables */
.short-form { max-width: 30rem }
.long-form { max-width: 46rem }
.fields { display: grid; grid-template-columns: repeat(auto-fill, minmax(min(100%, 16rem), 1fr)); gap: 1rem; align-items: start }
.fields.three { grid-template-columns: repeat(auto-fit, minmax(min(100%, 12rem), 1fr)) }
.finishes { display: grid; grid-template-columns: repeat(auto-fill, minmax(min(100%, 17rem), 1fr)); gap: .25rem 2.5rem; align-items: start }
.finishes legend { font: 600 1.1rem var(--font-heading) }
.finishes label { display: grid; grid-template-columns: 1fr 7rem; align-items: center }
.finishes label > * { grid-column: auto; margin: 0 }
.finishes input { text-align: end; font-variant-numeric: tabular-nums }
.place { display: inline-grid; place-items: center; width: 1.6rem; height: 1.6rem; margin-inline-end: .6rem; border-radius: 50%; background: var(--secondary); font-size: .8rem; font-weight: 600 }
.place.first { background: var(--brass); color: var(--navy) }
.picker { display: grid; gap: .375rem }
.titled { display: grid; padding-block: .25rem; line-height: 1.35 }
.titled a { font-weight: 600 }
.titled small { color: var(--muted-foreground); font-weight: 400 }
.titled .badge { margin-inline-start: .5rem }
.boat-handicap { text-align: end }
.committee small { white-space: normal; overflow-wrap: anywhere }
.coming { display: block; color: var(--primary-text); font-weight: 600 }

/* The desk */
.masthead { display: flex; align-items: center; justify-content: space-between; gap: 2rem; padding: clamp(1.25rem, 3vw, 2.25rem); border-radius: var(--radius); background: linear-gradient(110deg, var(--navy), #14508c); color: white }
.masthead h1 { color: inherit; font-size: clamp(1.6rem, 4vw, 2.25rem) }
.masthead p { max-width: 42rem; margin-top: .5rem; opacity: .85 }
.masthead svg { flex: none; width: clamp(3rem, 8vw, 5rem); height: auto; color: var(--brass); stroke-width: 1 }
.boat-cards { display: grid; grid-template-columns: repeat(auto-fill, minmax(min(100%, 20rem), 1fr)); gap: 1rem }
.boat-card { display: grid; grid-template-columns: 1fr auto; gap: .5rem 1rem; align-items: center; color: inherit; text-decoration: none }
.boat-card:hover { border-color: var(--ring) }
.boat-card strong { font: 600 1.25rem var(--font-heading) }
.boat-card b { color: var(--primary-text); font-size: 2rem; font-weight: 600 }
.boat-card .coming { grid-column: 1 / -1; text-align: end }
.boat-card p { grid-column: 1 / -1 }

/* A boat or an appeal */
h1 .badge { font-family: var(--font-sans); vertical-align: middle }
.with-side { display: grid; grid-template-columns: minmax(0, 1fr) 20rem; gap: 2rem; align-items: start; margin-top: 2.25rem }
.with-side > .stack:first-child { --gap: 2rem }
.card.stack > h2 { margin: 0 }
.card .empty { padding: 0; justify-items: start; text-align: start }
.appeals:empty { display: none }
.appeals li { align-items: center }
.appeals div a { font-weight: 600 }
.appeals small { white-space: normal }
.footnote { margin-top: .75rem; color: var(--muted-foreground); font-size: .85rem }
.people { display: grid; gap: .5rem; margin: 0; padding: 0; list-style: none }
.people:empty { display: none }
.people li { display: flex; align-items: center; gap: .6rem }
.people .titled { padding: 0 }
.aside .avatar { filter: grayscale(1) }
.ruling { display: flex; align-items: center; gap: 1.25rem; padding: 1.25rem 1.5rem; border-radius: var(--radius); background: linear-gradient(110deg, var(--navy), #14508c); color: white; print-color-adjust: exact }
.ruling svg { flex: none; width: 2.25rem; height: 2.25rem; color: var(--brass) }
.ruling strong { font: 600 1.4rem/1.3 var(--font-heading) }
.ruling p { opacity: .85 }
.stage, .deferral { display: flex; flex-wrap: wrap; align-items: center; gap: .75rem 1rem }
:is(.stage, .deferral) > svg { flex: none; width: 1.75rem; height: 1.75rem; color: var(--primary-text) }
:is(.stage, .deferral) .titled { flex: 1 1 14rem }
.ballot { border-color: var(--ring); scroll-margin-top: 5rem }
.ballot .segmented { display: flex }
.ballot .segmented button { flex: 1 }
.adjustment { display: grid; grid-template-columns: 1fr auto; gap: 1rem; align-items: end }
.adjustment output { font: 600 1.4rem/1.5 var(--font-heading) }
.votes:empty { display: none }
.votes small { white-space: normal; overflow-wrap: anywhere }
.private { display: flex; align-items: center; gap: .4rem }
.turnout progress { width: 100% }
.statements { display: grid; gap: 1rem; justify-items: start }
.statements form { width: 100% }
.statements blockquote { margin: 0; padding: .1rem 1rem; border-inline-start: 3px solid var(--brass); color: var(--foreground) }
.statements blockquote p { margin: 0 0 .25rem; font: 1.1rem/1.5 var(--font-heading); white-space: pre-line; overflow-wrap: anywhere }
.statements cite { color: var(--muted-foreground); font-size: .85rem; font-style: normal }

@media (width < 66rem) {
  .with-side { grid-template-columns: minmax(0, 1fr) }
}

/* Signing in */
.doorway { display: grid; grid-template-columns: 1fr 1fr; min-height: 100dvh }
.doorway > main { align-self: center }
.doorway > aside { display: grid; align-content: center; gap: .75rem; padding: clamp(1.5rem, 6vw, 5rem); background: linear-gradient(160deg, var(--navy), #14508c); color: white }
.doorway > aside svg { width: 4rem; height: 4rem; color: var(--brass); stroke-width: 1.25 }
.doorway > aside strong { font: 600 clamp(1.75rem, 4vw, 2.75rem)/1.1 var(--font-heading) }
.doorway > aside p { font-size: 1.1rem; opacity: .85 }
.sign-in { width: 100%; max-width: 24rem; margin-inline: auto }
.signed-out { visibility: hidden }
.sign-in-again { width: 26rem; border: 0; background: none; box-shadow: none }
.sign-in-again[open] { display: grid; gap: 1rem }
.sign-in-again > .row { order: -1 }
.sign-in-again::backdrop { background: var(--background) }
fieldset[name=code] { display: contents }

@media (width < 48rem) {
  .doorway { grid-template: auto 1fr / 1fr }
  .doorway > main { align-self: start }
}
