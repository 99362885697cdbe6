# The Translators' Term Desk

This is a query desk for Arabic translators who share a long book. A translator quotes a sentence and proposes wording for a term, and the book's editor rules on it. The desk warns when two terms would land on one Arabic word, whatever their vowel marks or stretching, and lets them share it only if the editor ticks that pair. When a ruling changes, everyone who asked about the term gets their query back to confirm.

The editor also keeps private notes, and the team can search or download the glossary. The screens are in English, and news arrives on the desk and not by mail. NOTES.md has the finer rules.

## Try it
You need Stet, and Node 22.15 or later. Run this in the project's folder:

    ADMIN_EMAIL=you@example.com ADMIN_PASSWORD=a-long-password stet run --watch

Open http://127.0.0.1:8081, and sign in with that address and password. You're an admin, so you can edit a book too. Use a private window for the translator, so that you can both stay signed in.

1. **Open a book.** Press "New book", type the title `The Long Nation`, and press "Open the book". Its Team screen opens.
2. **Add a translator.** In the private window, open the same address and press "Create an account". Type `rami@example.com`, the name `Rami` and a password, and press "Join". The terminal prints the mail that it would send, so type the code from there and press "Join" again. In your own window, type Rami's address under "Add a translator", and press "Add to the team".
3. **Send a query.** As Rami, open the book and press "Ask". Type the term `science`, the sentence `History is not a science.` and the proposal `عِلْم`. Press "Send to the editor".
4. **Rule on it.** In your own window, press "Desk" and then "Rule on it". Press عِلْم beside "Use a proposal", and then "Give the ruling". Rami's query now says "Ruling to confirm", and he presses "Confirm".
5. **Meet a clash.** Press "Glossary" and then "Add a term". Type `flag`, and press "Go on to the ruling". Type the wording `عَلَم`. The desk warns "This word is taken", since only its vowel marks differ from those of "science", and it refuses the ruling as it stands. Tick "Let “flag” and “science” share it", and press "Give the ruling".
6. **Change a ruling.** Follow the link to "science". Replace its wording with `معرفة`, and press "Change the ruling".
7. **Confirm the change.** Rami's query now says "Correction to confirm", with عِلْم under "Was ruled" and معرفة under "Now ruled". His earlier confirmation doesn't count for it. He corrects his pages and presses "Confirm". Since the ruling changed while he had it open, the desk stops him once to make sure that he has read it. He presses again, and the glossary shows the term as "Settled".

A ruling can also have guidance, and up to five extra forms, such as a plural, all of which are compared. On a term's screen, the editor can uphold its ruling for a new query, refile a query under another term, respell the term, or restore an earlier ruling. Under People, an admin invites editors and translators, and can demote or disable any other admin.

## Near words and names
Near words, such as دولة and الدولة, bring a milder warning, and the editor's desk lists each such pair of terms until it's accepted. Two different words are near if they match once:
1. Punctuation counts as a space.
2. أ, إ and آ count as ا, both ؤ and ئ as ء, ة as ه, and ى as ي.
3. ال is dropped from the start of each word, repeatedly, so long as two letters remain.

**Nothing else is guessed,** such as a plural, or ال after ب. So neither دول nor بالدولة is near دولة. To have one compared, add it as an extra form.

A term's name is kept as it's typed. Two names are one term if they differ only in capitals, spacing, invisible marks, or these shapes:
- the apostrophes ', ‘ and ’;
- the quotation marks ", “ and ”;
- the hyphens -, U+2010 and U+2011.

**Nothing else is guessed there either,** so "nation state" and "nation-state" are two terms, as are "peoples will" and "people's will".

## Limits that you may meet
- Some spellings of one word bring no warning at all: شاطئ and شاطىء, قارئ and the same word with a hamza mark typed after ى, شيئا and شيـٔا, and هيئة and a PDF's ھيئة.
- Nor do لاوعي and لا وعي, or القرن ٢٠ and القرن 20. Two forms on one line, such as "دولة / دول", are compared as one phrase.
- مستشفى and a Persian keyboard's مستشفی look the same, but are only near, so they need no tick.
- After another tab has ruled on a term, the first try at restoring is refused, even if your screen shows that ruling. The second works.
- The download puts an apostrophe before text that starts with a hyphen or an equals sign, such as "-ism", so that a spreadsheet won't run it.
- One very long name can push the glossary's Arabic out of sight, until you scroll the table sideways.
- The desk and the glossary don't wait for a translator who has left the book, so a term can show "Settled" while their pages have the old wording.
- A translator isn't told that their query was refiled, and it shows only its new term.
- Your note on a term with no ruling and no query is lost if the book's next editor removes that term.
- "Your notes" isn't paged, and takes some 7 seconds to open with 2,000 notes.
- Any editor can rename a translator who hasn't yet accepted an invitation, by inviting that address again under another name.
- Inviting an editor again makes them a translator, with no warning, unless the admin chooses their role again.
- If the mail relay refuses an invitation, inviting still succeeds, and only the server's log says so.
- Two people with one name look the same on the Team screen and under "Hand over", and nobody can change their name once they've joined.

## What's proved
The proofs are about the server. They take Stet's store and sign-in on trust, and say nothing of a call that crashes, or of rows that another release saved. Apart from the rule about marks, they take the code's own word for which spellings are one word, which are near, which names count as one, and what looks blank.

These hold for every change to the data, even by code that's added later:
- Starting from an empty server, two of a book's terms never share a word, in any form, unless a ruling records that the pair is allowed it. Vowel marks, Quranic signs and stretching never hide such a word.
- Only a book's editor rules, chooses its team, or accepts a near pair. An acceptance ends for good when either term takes another name or its forms change.
- A ruling is never edited or erased. A ruled term only takes another name along with a new ruling, and no term takes a name that another in its book has.
- Only its asker confirms a query, and only the ruling in force. What they asked is never rewritten, and an answered query keeps its reply and is never removed.
- Only its writer changes a note. Only an admin hands a book over, or disables or enables an account. Nobody's name is deleted while they're on a book.
- No new name, title or quoted sentence looks blank.

These hold for the calls that the server has today:
- A ruling is saved with the wording, forms and guidance that were sent, and a query with its proposal. Restoring and respelling copy the earlier ruling's forms and guidance exactly.
- A term shares a word with another only if the editor ticked that pair for that word, or the two still shared it by permission. For a respelling, only a tick will do.
- A new ruling starts with no query confirmed. A typed one answers the term's waiting queries, and a restored or respelled one leaves them waiting.
- A confirmation is saved for the ruling that its asker was shown. Until they confirm the latest one, their answered query belongs under "To confirm".
- An answer has the wording in force and the editor's reply. It lists just the other wordings from the ruling that its asker last confirmed onward, or else from the one that answered them.
- The list of near pairs has just those that aren't accepted as they now stand, and only the editor is sent it. Accepting one allows no word.
- Valid work isn't refused: a translator's query, an asker's confirmation of the latest ruling, and the editor's new wording, restoring or acceptance, from an up-to-date screen and with its pairs ticked.
- Just one function opens a note, and only for its writer. Someone else's note changes no reply to the calls that src/privacy.stet lists.
- The check of membership passes just a book's editor, unless they've been demoted, and its translators.

Each change is also checked against src/rules.stet as it's saved. For the rule that only staff set someone else's name, that check is all there is. A release whose checks differ tests the saved rows as it starts, for shared words and for queries that a ruling wouldn't reach.

## What's only tested
- **Everything that the screens and the download show, and that the page sends, is only tested.** That includes the warnings, whether a box was really ticked, which ruling a Restore button stands for, and when the ruling form stops a save.
- **That outsiders can't read a book is only tested,** since nothing proves that each read checks membership.
- So is a note's secrecy in the other calls, such as ruling, restoring, listing notes and the download. How long a reply takes isn't checked at all.
- So are the comparisons that the proofs take on trust, the madda, and splitting the extra forms into lines.
- So are finding, ordering and counting a desk's queries and near pairs, putting an answer on its query, a returned query's dropped forms and earlier names, and what a search finds.
- That a respelling, an upholding, or a change to just the extra forms or the guidance is accepted is only tested. So is refusing a ruling when a query has come in unseen.
- Races, lost replies and restarts are tested in simulation, and src/model.tests compares generated days with a plain model. The scripts in test/ run a book of 1,000 terms through the built server, and open books from an earlier release.

## The code
To check it, run `stet prove --thorough` and `stet test --thorough --scripts`. After changing a saved type, run `stet accept`. AGENTS.md says how to work here.

- share/ has what the page and the server both use, such as when two spellings are one word, two words are near, or two names are one term.
- src/ is the server. book, term and query.stet are the saved rows, and access.stet says who may do what. ruling.stet puts every ruling in force, with the help of decisions, ticks and waiting.stet, and rival.stet finds the terms to warn of. The files that routes.stet lists are what the page calls. sharing.stet, near_rule.stet and privacy.stet are only for proofs.
- site/src/ has a file for each screen, starting from app.stet. save_guard.stet says when the ruling form stops a save.
- Each .tests file is named for the rule or the module that it tests. src/readme.tests follows the steps above.

The page uses Stet's look, data table, pagination, tabs, dialogs, toasts, menus, combobox, avatars and icons. It leaves out diff_view, since a ruling is a word or two and reads better whole, and panes, since the two columns of a term's screen have to stack on a phone. Its buttons are labeled and its commands are few, so there are no tooltips or shortcuts.

## Putting it online
Stet's pages are experimental, and `stet doc KNOWN.pages` lists their known bugs.

For a hosting service, run `stet release --verify --target x86_64-linux-gnu` and then `stet deploy docker`, which adds a Dockerfile and out/backup. Ship everything in out/, and give it these settings. `stet doc DEPLOY BACKUPS` has the rest.
- HOST=0.0.0.0 serves other machines, and PORT is 8080 by default. HOSTS lists the names that people call it by, separated by commas, such as notes.example.com or a router's nas.lan or nas.fritz.box. The server refuses any other, apart from an address or a local name such as localhost.
- STET_BEHIND_PROXY=https says that a proxy in front of it handles TLS. With no proxy, as on a local network, set it to `none`. Passwords and cookies then travel unencrypted.
- DATA is the folder that it saves in, which has to be on a disk that lasts. After the first start, set DATA_THERE=1, so that it won't start empty if that disk is missing. Back it up with `out/backup --from FOLDER --to NEW_FOLDER`, and never with cp.
- ADMIN_EMAIL and ADMIN_PASSWORD add an admin. Use an address that's yours, since its mail can reset the password. If no admin can sign in, a new address adds another.
- SMTP is the mail relay's HOST:PORT, and SMTP_LOGIN is user:password@HOST if it needs a login. MAIL_FROM is the sender's address, and SITE_URL is where a mail's links lead.

Take a backup before you upgrade from a release that can't restore a ruling. That release may refuse the data once anyone has ruled, respelled, restored or accepted a near pair in this one. After any upgrade, tabs that are open have to be reloaded.

A release that ignores more marks than the last one won't start if two saved rulings now land on one word without permission. It changes nothing, and its log gives the book's id and the term's. In the earlier release, open /books/BOOK/terms/TERM, and rule again on whichever of the two has the rare mark. Choose other wording, or drop the mark and tick the pair.
