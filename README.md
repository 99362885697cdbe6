# The Translators' Term Desk

A query desk for Arabic translators who share a long book. A translator quotes a sentence and proposes wording for a term, and the editor rules. The desk warns when two terms would land on one Arabic word, whatever their vowel marks or stretching, and lets them share it only if the editor ticks that pair. When a ruling changes, every query about the term goes back to its asker's desk to be confirmed. The editor keeps private notes, and the team can search or download the glossary.

The screens are in English, and news arrives on the desk and not by mail. NOTES.md has the rules and the open questions.

## Starting it

    ADMIN_EMAIL=you@example.com ADMIN_PASSWORD=a-long-password stet run --watch

That needs Node 22.15 or later. Open http://127.0.0.1:8081 and sign in. Invite editors and translators under People, and `stet run` prints the mail that it would send. An editor or an admin then opens a book, and adds its translators under Team. Any admin can demote or disable the others.

To check it, run `stet prove --thorough` and `stet test --thorough --scripts`. After changing a saved type, run `stet accept`.

## What's proved
For every mutation, including any that's added later (src/state.stet and src/rules.stet):
- A ruling that lands on another term's word records that the pair is allowed.
- Only a book's editor rules or changes its team, and a ruling is never edited or erased.
- Only its asker confirms a query, and only the ruling that's in force.
- What a translator asked is never rewritten, and an answered query is never removed.
- Only its writer changes a note, and only an admin hands a book over.

For the functions that decide:
- Adding a short vowel, tanwin, shadda, sukun, dagger alif or stretch anywhere in a spelling never makes it another word, and looking a word up misses none of the book's terms.
- A pair is recorded as allowed only if the editor ticked it, or it already shared its word by permission. New wording isn't refused as a clash once its pairs are ticked, and it's saved as it was spelled.
- Every ruling gets a new number, and under a later number no query is confirmed or left waiting.
- What's confirmed is the ruling whose number the translator's page sent.
- Just one function can look inside a saved note, and it opens only the asking member's own.
- The test of membership passes only a book's editor and its translators.

## What's only tested
- The two small helpers that the sharing rule and the code both rely on: `Term.word`, which takes a term's word from its latest ruling, and `State.share_by_permission`, which reads whether a pair is allowed.
- That different letters make different words, and the handling of hamzas and of pasted text.
- That a proposal is saved as it was typed, and that two spellings of a term's name are one term.
- That each route asks for membership, so that books are kept apart, and that nobody else can tell that a note exists.
- That a returned query reaches the right desk, and everything that the page shows, including its warnings and counts.
- Old screens, races, a lost reply and restarts. src/model.tests compares generated days with a plain model, and test/long_book.py runs 1,000 terms and 3,000 queries through the built server.

## The code
- share/arabic.stet says when two spellings are one word.
- In src/, book, term and query.stet are the saved rows, access.stet says who may do what, and ruling.stet gives a ruling. The files that routes.stet lists are what the page calls.
- site/src/ has a file for each screen, starting from app.stet.

The page uses Stet's look, data table, pagination, tabs, dialogs, toasts, menus, combobox, avatars and icons. It leaves out diff_view, since a ruling is a word or two and reads better whole, and panes, since the two columns of a term's screen have to stack on a phone. Its buttons are labeled and its commands are few, so there are no tooltips or shortcuts.

## Putting it online
Stet's pages are experimental, and `stet doc KNOWN.pages` lists their known bugs.

For a hosting service, run `stet release --verify --target x86_64-linux-gnu` and then `stet deploy docker`, which adds a Dockerfile and out/backup. Ship everything in out/, and give it these settings. `stet doc DEPLOY BACKUPS` has the rest.
- HOST=0.0.0.0 serves other machines, and PORT is 8080 by default. HOSTS lists the names that people call it by, separated by commas, such as notes.example.com or a router's nas.lan or nas.fritz.box. The server refuses any other, apart from an address or a local name such as localhost.
- STET_BEHIND_PROXY=https says that a proxy in front of it handles TLS. With no proxy, as on a local network, set it to `none`. Passwords and cookies then travel unencrypted.
- DATA is the folder that it saves in, which has to be on a disk that lasts. After the first start, set DATA_THERE=1, so that it won't start empty if that disk is missing. Back it up with `out/backup --from FOLDER --to NEW_FOLDER`, and never with cp.
- ADMIN_EMAIL and ADMIN_PASSWORD add an admin. Use an address that's yours, since its mail can reset the password. If no admin can sign in, a new address adds another.
- SMTP is the mail relay's HOST:PORT, and SMTP_LOGIN is user:password@HOST if it needs a login. MAIL_FROM is the sender's address, and SITE_URL is where a mail's links lead.

A release that ignores more marks than the last one won't start if two saved rulings now land on one word without permission. It changes nothing, and its log gives the book's id and the term's. In the earlier release, open /books/BOOK/terms/TERM, and rule again on whichever of the two has the rare mark. Choose other wording, or drop the mark and tick the pair.
