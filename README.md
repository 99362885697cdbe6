# The Translators' Term Desk

A query desk for Arabic translators who share a long book. A translator quotes a sentence and proposes wording for a term, and the editor rules. The desk warns when two terms would land on one Arabic word, whatever their vowel marks or stretching, and lets them share it only if the editor ticks that pair. A ruling may have up to five extra forms, such as a plural, and every one is compared. The editor can restore an earlier ruling, which gives it again as a new one. When a ruling changes, or its term is respelled, every answered query about the term goes back to its asker's desk to be confirmed, with each wording to take out and any reply that the editor gave. The editor keeps private notes, and the team can search or download the glossary.

Near words, such as دولة and الدولة, bring a milder warning, and the editor's desk lists each such pair of terms, with its near forms marked, until it's accepted. Two different words are near if they match once:
1. Punctuation counts as a space.
2. أ, إ and آ count as ا, both ؤ and ئ as ء, ة as ه, and ى as ي.
3. ال is dropped from the start of each word, repeatedly, so long as two letters remain.

**Nothing else is guessed,** such as a plural, or ال after ب. So neither دول nor بالدولة is near دولة. To have one compared, add it as an extra form.

A term's name is kept as it's typed. Two names are one term if they differ only in capitals, spacing, invisible marks, or these shapes:
- the apostrophes ', ‘ and ’;
- the quotation marks ", “ and ”;
- the hyphens -, U+2010 and U+2011.

**Nothing else is guessed there either,** so "nation state" and "nation-state" are two terms, as are "peoples will" and "people's will".

The screens are in English, and news arrives on the desk and not by mail. NOTES.md has the rules and the open questions.

## Starting it

    ADMIN_EMAIL=you@example.com ADMIN_PASSWORD=a-long-password stet run --watch

That needs Node 22.15 or later. Open http://127.0.0.1:8081 and sign in. Invite editors and translators under People, and `stet run` prints the mail that it would send. An editor or an admin then opens a book, and adds its translators under Team. Any admin can demote or disable the others.

To check it, run `stet prove --thorough` and `stet test --thorough --scripts`. After changing a saved type, run `stet accept`.

## What's proved
These limits apply to every rule below:
- The proofs are about the server. **What the screens and the download show, and what the page sends, is only tested.** That includes which ruling a Restore button stands for, and whether a box was really ticked.
- **That outsiders can't read a book is only tested.** The check of membership is proved, but not that each read makes it.
- The proofs take the code's own word for which names count as one, which words are near, and what looks blank. They do the same for which spellings are one word, apart from the rule about marks below. Those comparisons are only tested.
- They take Stet's store and sign-in on trust, and say nothing of a call that crashes.

### For every change to the data, even by code that's added later
These are in src/state.stet, rules.stet and sharing.stet.
- Starting from an empty server, two of a book's terms never share a word, in any of their forms, unless a ruling records that the pair is allowed that word. A new ruling has to record each of its pairs itself.
- Two forms are one word if they differ only in vowel marks, Quranic signs or stretching, however many each has. The madda is only tested.
- Only a book's editor rules or changes its team, and not once they're demoted. A ruling is never edited or erased.
- A term that has a ruling only takes another name along with a new ruling.
- No term takes a name that another in its book has. Two that an earlier release saved under one name can stay.
- Only its asker confirms a query, while they're on the book and once it's answered. They can only confirm the ruling in force, and an answered query's confirmation is never erased.
- A translator's sentence, proposal and reasoning are never rewritten, and an answered query is never removed. Nor is its reply changed.
- Only a book's editor accepts a near pair, or takes that back. An acceptance ends for good when either term takes another name or its forms change, and no other change to a term ends it.
- Only its writer changes a note, and only an admin hands a book over.
- Only an admin disables or enables an account, or deletes a disabled invitation (src/main.stet and people.stet).
- Nobody's name is deleted while they're on a book.
- No new name, title or quoted sentence looks blank.

### For the calls that the server has today
A new call needs claims of its own. A *tick* is the editor's leave to share a word, and only counts for that word and that very term, under its present name.

- **Ruling** saves the wording, the extra forms and the guidance as they were sent, and changes no other term and no query.
  - There are at most five extra forms, and no form is repeated. Splitting their box into lines, without the blank ones, is only tested.
  - The term shares a word with another only if that was ticked, or the two already shared it by permission.
  - From an up-to-date screen, new wording is accepted once its forms are valid and their pairs are ticked. That a change to just the extra forms or the guidance is accepted is only tested.
- **Restoring** adds one ruling, with exactly the forms and guidance of the chosen one, in order. It records which that was, who restored it and when. The term keeps its name.
  - It's only accepted from the book's editor, if the term still has the name and the latest ruling that they saw, and if the chosen ruling differs from that one. It's then accepted once its pairs are ticked.
  - The term shares a word with another only if that was ticked, or the two still shared it by permission.
- **Respelling** a term that has a ruling adds one ruling, with the same forms and guidance, and records the earlier name. If the term has no ruling, or the two names count as one, it adds none.
  - That ruling is only saved if every word that the term shares is ticked afresh, for each term that shares it.
  - That a respelling is accepted, and gives the term the name that was typed, is only tested.
- **Any new ruling,** whether typed, restored or respelled, starts with no query confirmed. A typed one answers all of the term's waiting queries. The other two leave those waiting, and change no other query or term.
- **Asking** is accepted from the book's translators and nobody else, unless the sentence looks blank. It adds one query, with its proposal as it was sent.
- **Confirming** is accepted just when the asker, who is still on the book, confirms the latest ruling, and their query has been answered. What's saved is the ruling that they confirmed, and never a later one.
- **An asker's desk** files their answered query under "To confirm" just until they've confirmed the latest ruling. Finding their queries, and counting them, is only tested.
- **An answer** has the wording in force, and lists just the other wordings from the ruling that its asker last confirmed onward, or else from the one that answered them. It has the editor's reply, and says which ruling answered the query if another has followed. The list's order, that it has no repeats, and putting the answer on its query's card are only tested.
- **Upholding** saves the reply as it was sent, with the number of the ruling in force. That it's accepted is only tested.
- **Looking up a name** finds a term of that name whenever the book has one. Which it finds of two that an earlier release saved is only tested.
- **The list of near pairs** has every near pair that isn't accepted as it now stands, and nothing else (src/near_rule.stet). A desk sends the list and its count to nobody but the book's editor. Counting, paging and marking it are only tested.
- **Accepting** succeeds just when the book's editor sends a near pair whose names and forms haven't changed since they saw it. It accepts that pair alone, and changes no term and no query, so it allows no word. A pair that's taken back is no longer accepted.
- **Private notes** are opened by just one function, and only for their writer. The replies to the calls below don't even tell anyone else that a note exists (src/privacy.stet). For other calls, including ruling, restoring, listing one's notes and the download, that's only tested.
  - No note changes what anyone gets from the list of books, a book, its team, its glossary, a desk, a term, or the warning of a clash or a near word.
  - Someone else's note doesn't change the reply when one asks, withdraws, confirms, upholds, refiles, respells, removes a term, accepts a near pair or takes that back, or reads or saves one's own note.
- **The check of membership** passes just a book's editor and its translators. The editor is the person whom the book names, unless they've been demoted.

## What's checked as it runs
- Each change is checked against the rules in src/rules.stet, and isn't saved if it breaks one. For the rule that only staff set someone else's name, that check is all there is.
- Rows that another release saved are outside the proofs. A release whose checks differ tests them as it starts, for shared words and for queries that a ruling wouldn't reach.

## What's only tested
- That the list of marks is complete, by comparing it with Unicode's tables. That different letters make different words, and the handling of hamzas, maddas, invisible characters and pasted text.
- Which spellings of a name are one term and which are two, and that a query is filed under the term that it names.
- That every read of a book checks membership, so that books are kept apart.
- That no other route, and nothing that a call saves, gives a note away to a translator, an admin or the book's next editor. How long a reply takes isn't checked.
- Which terms and forms a warning names, that an acceptance quiets it, and which accepted pairs a term's screen names.
- Which dropped forms and earlier names a returned query shows, the names in a term's history, and what a search finds.
- That the ruling form follows a new ruling, warns of one that came after the editor began, and keeps their typing through a refiling.
- That a desk has all of its queries, that deleting an account deletes its name, that a ruling is refused if a query has come in unseen, and everything that the page shows or sends, including its warnings, counts and ticks, and the glossary's right edge.
- Old screens, races, a lost reply and restarts. src/races.tests runs each race some 200 times.

src/model.tests plays generated days, on which people ask, rule, restore, respell, accept near pairs, confirm, uphold, refile, withdraw, change the team and hand the book over, and compares everyone's desk with a plain model after each step. test/long_book.py runs 1,000 terms and 3,000 queries through the built server, and respells a term that has 99 pairs and 3,000 more. It then fills a book with terms of six forms, and 44,850 near pairs. In each book it restores a ruling that has 99 pairs. test/old_books.py opens books that were saved before there were extra forms, and restores one of their rulings. src/namesakes.tests opens one that has both "people's will" and "people’s will".

## The code
- share/arabic.stet says when two spellings are one word, nearness.stet when two words are near, term_names.stet when two names are one term, and blanks.stet when a name looks blank.
- In src/, book, term and query.stet are the saved rows, access.stet says who may do what, ruling.stet gives a ruling, respelling.stet gives it again under another name, and terms.stet restores an earlier one. sharing.stet, near_rule.stet and privacy.stet are only for proofs. The files that routes.stet lists are what the page calls.
- site/src/ has a file for each screen, starting from app.stet.

The page uses Stet's look, data table, pagination, tabs, dialogs, toasts, menus, combobox, avatars and icons. It leaves out diff_view, since a ruling is a word or two and reads better whole, and panes, since the two columns of a term's screen have to stack on a phone. Its buttons are labeled and its commands are few, so there are no tooltips or shortcuts.

## Putting it online
Stet's pages are experimental, and `stet doc KNOWN.pages` lists their known bugs.

For a hosting service, run `stet release --verify --target x86_64-linux-gnu` and then `stet deploy docker`, which adds a Dockerfile and out/backup. Ship everything in out/, and give it these settings. `stet doc DEPLOY BACKUPS` has the rest.
- HOST=0.0.0.0 serves other machines, and PORT is 8080 by default. HOSTS lists the names that people call it by, separated by commas, such as notes.example.com or a router's nas.lan or nas.fritz.box. The server refuses any other, apart from an address or a local name such as localhost.
- STET_BEHIND_PROXY=https says that a proxy in front of it handles TLS. With no proxy, as on a local network, set it to `none`. Passwords and cookies then travel unencrypted.
- DATA is the folder that it saves in, which has to be on a disk that lasts. After the first start, set DATA_THERE=1, so that it won't start empty if that disk is missing. Back it up with `out/backup --from FOLDER --to NEW_FOLDER`, and never with cp.
- ADMIN_EMAIL and ADMIN_PASSWORD add an admin. Use an address that's yours, since its mail can reset the password. If no admin can sign in, a new address adds another.
- SMTP is the mail relay's HOST:PORT, and SMTP_LOGIN is user:password@HOST if it needs a login. MAIL_FROM is the sender's address, and SITE_URL is where a mail's links lead.

Take a backup before you upgrade from a release that can't restore a ruling. That release may refuse the data once anyone has ruled, respelled, restored or accepted a near pair in this one. After any upgrade, tabs that are open have to be reloaded.

A release that ignores more marks than the last one won't start if two saved rulings now land on one word without permission. It changes nothing, and its log gives the book's id and the term's. In the earlier release, open /books/BOOK/terms/TERM, and rule again on whichever of the two has the rare mark. Choose other wording, or drop the mark and tick the pair.
