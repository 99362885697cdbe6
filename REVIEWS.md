# Reviews

## 2027-01-08, at fe9c273, after restoring was added

### What I tried
- **On the built server:** a visitor, a stranger and a translator on the editor's routes and on the reads; restoring rulings 0, -1, 99 and the largest numbers; a repeated request; four restorings at once onto one word, 40 times; and a kill and restart. I compared 2,500 random steps of ruling, restoring, asking, confirming and accepting with a model of my own, and tried some 40 pairs of odd spellings.
- **In Chromium and in scenes:** restoring beside typed text, a second tab, a new query and a reload; ticks after Escape, Back and a reload; odd names and searches; the longest ruling in the dialog on a phone; the glossary from 320 to 1,280 px; and a private note when the next editor signs in on the same browser.
- **At size:** test/long_book.py, a glossary of 3,000 terms of six forms, and a term with 200 rulings and 200 queries. No call or screen that I timed took over a second.

I found one bug, in the page, and none in the server.

### Bugs

**1. Wording that was typed before a restoring replaces the restored wording, with no warning.**
- *Input.* Ruling 1 on "state" is دَوْلة, with the extra form دُوَل and the guidance "Print the vowels." Ruling 2 is كيان. In one tab, the editor types دولة in "Arabic wording", thinks better of it, presses Restore on ruling 1 and agrees. They then change the guidance to "Print every vowel." and press "Change the ruling".
- *Right answer.* That save doesn't replace دَوْلة unannounced. NOTES.md says that once the editor has typed in a box or picked a proposal, "If the ruling changes after that, their next save is stopped with a warning." It is stopped when the restoring comes from another tab.
- *What it did.* After the restoring, the other two boxes had ruling 1's text, but the wording box still had دولة. The first press saved ruling 4 as دولة, without the vowel marks that had just been restored.
- *Also seen with a proposal.* "power" is ruled قوة and then سلطة, and a query proposes نفوذ. The editor picks نفوذ under "Use a proposal", restores ruling 1 instead, types guidance and saves. نفوذ is put in force and answers the query, with no warning.

### For the owner to decide
I saw each of these. None breaks a written rule, and some are deliberate, but each could hurt someone.

1. **Some common spellings of one word bring no warning at all,** not even the near one: شاطئ and شاطىء, قارئ and the same word typed as ى and then a hamza mark (U+0654), شيئا and شيـٔا, هيئة and a PDF's ھيئة, and دولة and بالدولة. Two terms can land on such a word unnoticed. Should any of these be near?
2. **A returned query may not name the wording that's in the translator's pages.**
   - Their query is answered علم, and they don't confirm. It's changed to راية, and then only the guidance is changed. The card says "Now ruled راية", and no longer mentions علم. If the third ruling is لواء instead, it names only راية as the earlier wording.
   - They confirm علم. It's changed to راية, and علم is restored before they confirm again. The card says "Correction to confirm" and "Now ruled علم", and mentions neither راية nor the restoring. Anyone who had begun to put راية in their pages isn't told to take it out.
3. **A restoring can be refused though the screen is up to date.** Another tab rules لواء, and this tab shows it. Even an hour later, or after cancelling the dialog to look, the first Restore is refused with two messages, one of which says "The term has changed since you saw it". The second try works.
4. **The download changes text that starts with a hyphen or an equals sign.** The term "-ism", ruled -وية, comes out as `'-ism` and `'-وية`, and guidance that starts with "- " gets an apostrophe too. That keeps a spreadsheet from running it, but a typesetter isn't told.
5. **One long name hides the glossary's Arabic.** With a name of 77 characters, in a window 1,024 px wide, the whole Arabic column is out of sight until the table is scrolled sideways.
6. **A term shows "Settled" while its pages may have the old wording.** A translator confirms علم and is taken off the book, and the ruling changes to راية. Their query is in none of the editor's trays, so nobody is asked to correct their pages.
7. **A note can be lost during a handover.** The editor writes a note on a term with no ruling and no query, and the next editor removes that term. When the book is handed back, the note is gone from "Your notes".
8. **Any editor can rename another book's invited translator,** by inviting the same address again under another name. That book's team then shows the new name.

## 2027-01-08, at 8be85d8, a second look at the same code

### What I tried
I looked where the review above didn't, on the built server and in Chromium.
- **Work in hand:** a half-typed ruling, note or query beside Refile, Uphold, Respell, a link and Back, a reload, a closed tab, an ended session and a killed server. Also one note in two tabs, ten tabs at once, and a query or a ruling that comes during a slow save.
- **Doing it twice:** double clicks on Confirm, Accept, Send, Disable and Make editor. Also ticking one of two pairs, and changing the wording after a tick on a slow network.
- **Accounts and mail:** odd addresses, inviting twice, joining while invited, namesakes and a demoted editor. A relay refused, deferred or hung on some addresses, and was down across a restart. The other mails arrived.
- **Stored data:** a second server on the same folder waits, a changed byte stops the start, and a journal that's cut short starts with a warning.
- **Text and size:** 24 searches, sorting by Arabic, paging, the download, odd names and sentences, the width of eight screens on a phone, and 2,000 notes.
- **Not tried:** a backup, since `stet deploy docker` needs a tool that this toolchain lacks.

I found one more bug, in the page, and none in the server. Bug 1 above is still open.

### Bugs

**2. Refiling a query throws away the ruling that the editor is typing, with no warning.**
- *Input.* "state" is ruled دولة, and Rami and Nour each have a query waiting on it. On its screen, the editor types the wording حُكُومة, the extra form حكومات and the guidance "Only for the apparatus." Before saving, they see that Rami's query is about another sense, and refile it under "condition". The page opens "condition", and they press Back to finish the ruling.
- *Right answer.* Their text is still there or is quoted to them, or they're warned before it goes. They cancelled nothing, and the rest of the page keeps it: it's put back after a link and Back, or a reload, and it's quoted after a link away and a link back. An unsaved private note is quoted after this very refiling.
- *What it did.* The wording box had دولة again, and the other two were empty. There was no notice on either term's screen. Returning by a link, reloading and opening a new tab didn't bring the text back. It also happens when the refiled query is the only one. No saved data is lost.

### For the owner to decide
I saw each of these. They're numbered on from the list above.

9. **Some ordinary ways of writing a word bring no warning,** not even the near one.
   - Two forms in one box are compared as one phrase. With "state" ruled دولة, nothing is said of "دولة / دول", "دولة، دول" or "دولة (ج. دول)" for another term.
   - Nor is anything said of لاوعي beside لا وعي, رأسمال beside رأس مال, or القرن ٢٠ beside القرن 20.
   - مستشفى and a Persian keyboard's مستشفی look the same, but are only near, so they need no tick.
10. **A later ruling hides the editor's reply from everyone, even if it hasn't been read.** The editor upholds سلطة for a query, and replies "In this sentence only, write طاقة." They then add the plural سلطات as an extra form. The reply is on neither the translator's desk nor the term's screen, and the translator is asked to confirm سلطة. NOTES.md has this rule.
11. **A curly apostrophe makes a second term.** "people's will" and "people’s will" are two terms, as are "nation-state" and the same with a non-breaking hyphen. Phones and word processors curl it unasked. The translator sees the first among the suggestions, but isn't told "The editor has ruled on this term". Unless the editor notices and refiles the query, it won't go back when the first term's ruling changes.
12. **A translator isn't told that their query was refiled.** They ask about "state" in "Such is the state of the nation", and it's refiled under "nation" and ruled. Their card says "nation" and "Ruled أمة". It mentions neither the refiling nor the term that they asked about.
13. **Sending an invitation again can demote an editor.** An admin invites Eve as an editor, and hands her a book before she accepts. The only way to renew her invitation is to fill in the form again, where the role starts as "translator". If that's left, she becomes a translator with no warning, and the book still says "Edited by Eve".
14. **Namesakes can't be told apart where it matters.** Two people called Ali have identical rows on the Team screen, and identical entries under "Hand over". So the wrong one can be taken off a book, or given one. Nobody can change their name once they've joined.
15. **Nobody is told that an invitation wasn't delivered.** If the relay refuses the address, inviting still succeeds, and only the server's log says so.
16. **"Your notes" isn't paged, and is slow when there are very many.** With 2,000 notes it took 7 seconds to open, and 6 for a search that matched them all. With 300, that search took 0.7.
