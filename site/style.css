@import "stet/look";

/* Ink on warm paper. Red and amber are kept for what needs attention. */
@palette { color: #1f4e6b; gray: warm }

:root {
  --font-heading: "Iowan Old Style", Charter, Georgia, "Liberation Serif", serif;
  --font-arabic: "Noto Naskh Arabic", Amiri, "Geeza Pro", "Sakkal Majalla", "Times New Roman", serif;
  --paper: light-dark(#f6efe0, #221f1a);
}

/* Vowel marks need more size and more room between lines than Latin letters do. */
[lang=ar] { font-family: var(--font-arabic); font-size: 1.4em; font-weight: 400; line-height: 1.8 }
h1 { font-size: 2rem; overflow-wrap: anywhere }
.columns { align-items: start }
.list > li { column-gap: .75rem }

.seal {
  display: inline-grid; place-items: center; width: 2rem; height: 2rem; padding-bottom: .3rem;
  border-radius: var(--radius); background: var(--primary); color: var(--primary-foreground);
  font: 1rem/1 var(--font-arabic);
}

.open-book { padding: .5rem .75rem; font: italic 1.1rem/1.3 var(--font-heading); overflow-wrap: anywhere; white-space: normal }

/* The list of books */
.shelf { display: grid; gap: 1rem; grid-template-columns: repeat(auto-fill, minmax(min(19rem, 100%), 1fr)) }
.book { border-inline-start: .5rem solid var(--primary); background: var(--paper); color: inherit; text-decoration: none }
.book h2 { font-family: var(--font-heading); font-size: 1.5rem }

/* A term and its rulings */
.term { font: 600 1.15rem var(--font-heading) }
.prose { white-space: pre-line; overflow-wrap: anywhere }
.dossier { display: flex; flex-wrap: wrap; align-items: start; gap: 2rem }
.dossier > div { flex: 3 1 24rem; min-width: 0 }
.dossier > aside { flex: 2 1 19rem; min-width: 0 }
.in-force, .restored { display: grid; gap: .5rem; justify-items: center; padding: 1.5rem; border-radius: var(--radius); background: var(--paper); text-align: center }
.history p:has(> :empty) { display: none }
.history button { justify-self: start; margin-top: .5rem }
.headword { font-size: 3rem; overflow-wrap: anywhere }
.forms { display: inline-grid; justify-items: center; max-width: 100%; overflow-wrap: anywhere }
.in-force .forms, .restored .forms { font-size: 1.25rem }
.clash .stack, .near .stack { --gap: .5rem }
.clash [lang=ar], .near [lang=ar] { line-height: 1 }
.note button { background: var(--card) }
.note { background: var(--paper) }

/* The glossary's forms end at one right edge. A long one wraps, or it would push that out of sight. */
td .forms { justify-items: end; width: max-content; max-width: 16rem; white-space: normal; text-align: right }
td:has(.forms) { margin-left: auto }  /* for when a card gives them a line of their own */

/* Queries */
.ask { max-width: 40rem }
.query { display: grid; gap: .75rem }
.query > * { margin: 0 }
.facing { display: flex; flex-wrap: wrap; align-items: start; justify-content: end; gap: .75rem 2rem }
.facing > .stack { --gap: .5rem; flex: 1 1 18rem; min-width: 0 }
.facing blockquote { margin: 0; padding: 0; font: 1.1rem/1.5 var(--font-heading); color: inherit }
.facing p { color: var(--muted-foreground) }
.attention { max-width: none }
[role=tablist] { flex-wrap: wrap; row-gap: 0 }  /* so that a phone shows every count */
.query .buttons:not(:has(*)), .consequences:not(:has(*)) { display: none }
.wordings { display: flex; flex-wrap: wrap; justify-content: end; gap: .5rem }
.wordings > div { display: block; flex: 0 1 auto; min-width: 6rem; padding: .5rem .75rem; border-radius: var(--radius); background: var(--paper); text-align: center }
.wordings .ruled { box-shadow: inset 0 0 0 1.5px var(--primary-text) }
.wordings dt { font-size: .75rem }
.wordings dd { margin: 0; font-size: 1.15rem; overflow-wrap: anywhere }

/* Near pairs */
.pair { display: flex; flex-wrap: wrap; align-items: center; justify-content: end; gap: .75rem 2rem }
.pair > * { margin: 0 }
.pair .wordings { flex: 1 1 18rem }
.pair .wordings > div { flex: 1 1 0; overflow-wrap: anywhere }
.pair .forms { gap: .25rem; margin-top: .5rem }
.pair mark { display: flex; flex-wrap: wrap; align-items: center; justify-content: center; column-gap: .5rem; padding-inline: .5rem; border: 1.5px solid; border-radius: var(--radius) }
.pair mark small { font-size: .75rem }
.accepted { justify-content: center }

/* Signing in */
.welcome {
  display: grid; grid-template-columns: repeat(auto-fit, minmax(min(20rem, 100%), 1fr)); gap: 3rem;
  place-content: center; align-items: center; max-width: 60rem; min-height: 100dvh; margin-inline: auto; padding: 1.5rem;
}
.welcome h1 { font-size: 2.75rem; line-height: 1.1 }
.welcome dl { display: flex; justify-content: space-around; padding: 1.25rem; border-radius: var(--radius); background: var(--paper); text-align: center }
.welcome dl > div { display: block }
.welcome dd { margin: 0; font-size: 2.5rem }
.sign-in { width: 100%; max-width: 24rem; margin-inline: auto }
.signed-out { visibility: hidden }
.sign-in-again { width: 26rem; border: 0; background: none; box-shadow: none }
.sign-in-again[open] { display: grid; gap: 1rem }
.sign-in-again > .row { order: -1 }
.sign-in-again::backdrop { background: var(--background) }

/* A named fieldset only says where a message goes. */
fieldset[name] { display: contents }
