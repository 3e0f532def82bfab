@import "stet/look";

/* A clubhouse green, on warm paper. */
@palette { color: #2f6b4f; gray: warm }

:root {
  --font-heading: "Iowan Old Style", "Palatino Linotype", Palatino, Georgia, serif;
  --font-size: 15px;
  --radius: 10px;
  --amber: light-dark(#96570a, #e9b15c);
  --wash: color-mix(in oklab, var(--primary) 8%, var(--card));
}

h1 { font-size: 2rem }
h2 { font-size: 1.25rem }
.brand { font-family: var(--font-heading) }
/* The secretary has seven links, which only just fit on a phone. */
@media (max-width: 30rem) { .shell nav:has(a:nth-child(7)) a { font-size: .6rem } }
.me { flex-wrap: nowrap; color: inherit; text-decoration: none }
.alert { max-width: none }
.columns.top { align-items: start }

/* A person's initials and name, with a line under it */
.person { display: flex; align-items: center; gap: .75rem; min-width: 0 }
.person > div { display: grid; min-width: 0; overflow-wrap: anywhere }
.person strong { font-weight: 600 }
.person small { color: var(--muted-foreground); white-space: normal }

/* Signing in */
.porch { display: grid; gap: 2rem; max-width: 27rem; margin-inline: auto; padding: 8vh 1.25rem }
.pitch { display: grid; gap: .5rem; justify-items: center; text-align: center; text-wrap: balance; color: var(--muted-foreground) }
.pitch svg { width: 3.5rem; height: 3.5rem; padding: .9rem; border-radius: 1rem; background: var(--primary); color: var(--primary-foreground) }
.pitch .name { font: 600 1.9rem var(--font-heading); color: var(--foreground) }
.sign-in { width: 100% }
.signed-out { visibility: hidden }
.sign-in-again { width: 26rem; border: 0; background: none; box-shadow: none }
.sign-in-again[open] { display: grid; gap: 1rem }
.sign-in-again > .row { order: -1 }
.sign-in-again::backdrop { background: var(--background) }
.porch h1 { margin: 0; font-size: 1.35rem }

/* Who I know */
.offer { display: flex; flex-flow: row wrap; align-items: end; gap: .75rem 1rem; max-width: none; background: var(--wash) }
.offer hgroup { flex: 1 1 16rem }
.offer button { align-self: end }
.offer input { width: 6rem }
.offer .form-error { flex-basis: 100% }
.toolbar { --gap: .75rem 1.25rem }
.toolbar input[type=search] { flex: 0 1 18rem }
.tiles { display: grid; grid-template-columns: repeat(auto-fill, minmax(min(15rem, 100%), 1fr)); gap: .6rem; padding: 0; list-style: none }
.tile { display: grid; border: 1px solid var(--border); border-radius: var(--radius); background: var(--card) }
.tile:hover, .tile.ticked { border-color: var(--primary-text) }
.tile.ticked { background: var(--wash) }
.tile label { display: flex; align-items: center; gap: .85rem; width: auto; min-height: 5.5rem; padding: .5rem 1rem; cursor: pointer }
.tile label > span { display: grid; gap: .1rem; justify-items: start; overflow-wrap: anywhere }
.tile small { color: var(--muted-foreground) }
.tile input { flex: none; width: 1.35rem; height: 1.35rem }
.tile > button { margin: -.75rem 1rem .6rem 3.2rem; justify-self: start }

/* A main column with a card beside it */
.with-aside { display: grid; grid-template-columns: minmax(0, 1fr); gap: 2rem; align-items: start }
@media (min-width: 72rem) { .with-aside { grid-template-columns: minmax(0, 1fr) 18rem } }

/* Bars */
.bar { display: flex; height: .5rem; border-radius: 1rem; overflow: hidden; background: var(--border); print-color-adjust: exact }
.solid { background: var(--primary-text) }
.striped { background: repeating-linear-gradient(135deg, var(--primary-text) 0 1.5px, var(--wash) 1.5px 4px) }
.planned { background: repeating-linear-gradient(45deg, var(--amber) 0 1.5px, var(--wash) 1.5px 4px) }
.key { display: inline-block; flex: none; width: .7rem; height: .7rem; border-radius: 3px }
.legend { display: flex; flex-wrap: wrap; gap: .25rem 1rem; font-size: .85rem; color: var(--muted-foreground) }
.legend > span { display: flex; align-items: center; gap: .4rem }
.load { display: grid; grid-template-columns: 1fr auto; gap: .3rem .5rem; align-items: baseline }
.load strong { font-weight: 500 }
.load small { color: var(--muted-foreground); white-space: normal }
.volunteers .load { flex: 0 1 18rem }
.load .bar, aside .load small { grid-column: 1 / -1 }

/* Lists of members */
.list:empty { display: none }
.list > li { flex-wrap: wrap; align-items: center }
.list > li > :is(.actions, svg) { flex: none; align-self: center }
.due.danger { color: var(--destructive); font-weight: 500 }
.due.warning { color: var(--amber); font-weight: 500 }
.pasted { min-height: 9rem; max-height: 40vh; white-space: pre; overflow: auto }
.who { display: grid; overflow-wrap: anywhere }
.who a { justify-self: start; font-weight: 600; color: inherit; text-decoration: none }
.who a:hover { text-decoration: underline }
.actions { display: flex; flex-wrap: wrap; align-items: center; gap: .4rem }
.suggestions > li > :is(.who, .person), .waiting .who, .volunteers .person { flex: 1 1 8rem }
.waiting p { flex: 2 1 14rem }
.waiting > li > button { min-width: 12.5rem }

/* A result in a dialog */
.report[open] { display: flex; flex-direction: column; gap: 1rem }
.report > * { margin-block: 0 }
.report > .stack { min-height: 0; overflow-y: auto }

/* A card for each member */
.cards { display: grid; grid-template-columns: repeat(auto-fill, minmax(min(22rem, 100%), 1fr)); gap: 1rem; padding: 0; list-style: none }
.cards:empty { display: none }
.cards > li { display: flex; flex-direction: column; justify-content: space-between; gap: .85rem }
.spread { justify-content: space-between }
.stranger .who a { font-size: 1.15rem }
.stranger > button { align-self: start }
.stranger.alone { border: 1px dashed var(--amber); background: color-mix(in oklab, #e5a83f 9%, var(--card)) }
.call { display: flex; flex-direction: column; gap: .85rem }
.call > .spread:first-child { flex-wrap: nowrap; align-items: start }
.call > :not(dialog), .drive > *, .stranger > *, .reason > * { margin-block: 0 }
.small-print:empty { display: none }
.call .badge { flex: none }
.call .hint { margin: 0; overflow-wrap: anywhere }
.call .person strong { font-size: 1.1rem }
.call.finished { align-self: start; background: none }
/* This stops a second tap. Disabling the buttons would also take the keyboard's focus away. */
.call.settling > :not(dialog) button { pointer-events: none; opacity: .5 }
.phone { display: inline-flex; align-items: center; gap: .5rem; font-size: 1.35rem; font-weight: 600; text-decoration: none }
.answers { display: grid; grid-template-columns: 1fr 1fr; gap: .5rem; margin-top: auto }
.answers button { min-height: 2.5rem }
.answers .paid { grid-column: 1 / -1 }
.inset { padding: .7rem .9rem; border-radius: var(--radius); background: var(--wash); overflow-wrap: anywhere }
.reason { display: grid; gap: .25rem; background: var(--muted); white-space: pre-line }
.small-print, .small-print button { font-size: .85rem; color: var(--muted-foreground) }
.causes { display: grid; grid-template-columns: repeat(auto-fill, minmax(11rem, 1fr)); gap: .6rem }

/* The overview */
.drive { display: grid; gap: 1.25rem; padding: clamp(1.25rem, 3vw, 2rem) }
.drive + .columns { margin-top: 2.25rem; gap: 2.5rem }
.drive .bar { height: 1.5rem; gap: 2px; border-radius: .5rem }
.headline { font: 1.5rem/1.2 var(--font-heading) }
.headline strong { font-size: 3.5rem; line-height: 1; color: var(--primary-text) }
.stages { display: grid; grid-template-columns: repeat(auto-fit, minmax(8.75rem, 1fr)); gap: 1rem }
.stages dt { display: flex; align-items: center; gap: .45rem; font-weight: 400; color: var(--muted-foreground) }
.stages dd { margin: 0; font-size: 1.6rem; font-weight: 600 }
.stage-renewed { background: var(--primary-text) }
.stage-left { background: #b85c50 }
.stage-being_called { background: #7fa9c9 }
.stage-needs_caller { background: light-dark(#c9c4b8, #6b675f) }
.stage-unknown { background: #e5a83f }
.next-steps { --gap: .6rem }
.step { display: flex; align-items: center; justify-content: space-between; gap: 1rem; padding: .85rem 1rem; border-radius: var(--radius); background: var(--wash); color: inherit; font-weight: 500; text-decoration: none }
.step:hover, .step svg { color: var(--primary-text) }
.step ~ p { display: none }
.cause { display: grid; gap: .25rem; overflow-wrap: anywhere }
