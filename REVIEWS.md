# Reviews

## 2027-01-08, at fe9c273, after restoring was added

### What I tried
- **On the built server:** a visitor, a stranger and a translator on the editor's routes and on the reads; restoring rulings 0, -1, 99 and the largest numbers; a repeated request; four restorings at once onto one word, 40 times; and a kill and restart. I compared 2,500 random steps of ruling, restoring, asking, confirming and accepting with a model of my own, and tried some 40 pairs of odd spellings.
- **In Chromium and in scenes:** restoring beside typed text, a second tab, a new query and a reload; ticks after Escape, Back and a reload; odd names and searches; the longest ruling in the dialog on a phone; the glossary from 320 to 1,280 px; and a private note when the next editor signs in on the same browser.
- **At size:** test/long_book.py, a glossary of 3,000 terms of six forms, and a term with 200 rulings and 200 queries. No call or screen that I timed took over a second.

I found one bug, in the page, and none in the server.

### Bugs

**1. Wording that was typed before a restoring replaces the restored wording, with no warning.**
- *Input.* Ruling 1 on "state" is دَوْلة, with the extra form دُوَل and the guidance "Print the vowels." Ruling 2 is كيان. In one tab, the editor types دولة in "Arabic wording", thinks better of it, presses Restore on ruling 1 and agrees. They then change the guidance to "Print every vowel." and press "Change the ruling".
- *Right answer.* That save doesn't replace دَوْلة unannounced. NOTES.md says that once the editor has typed in a box or picked a proposal, "If the ruling changes after that, their next save is stopped with a warning." It is stopped when the restoring comes from another tab.
- *What it did.* After the restoring, the other two boxes had ruling 1's text, but the wording box still had دولة. The first press saved ruling 4 as دولة, without the vowel marks that had just been restored.
- *Also seen with a proposal.* "power" is ruled قوة and then سلطة, and a query proposes نفوذ. The editor picks نفوذ under "Use a proposal", restores ruling 1 instead, types guidance and saves. نفوذ is put in force and answers the query, with no warning.

### For the owner to decide
I saw each of these. None breaks a written rule, and some are deliberate, but each could hurt someone.

1. **Some common spellings of one word bring no warning at all,** not even the near one: شاطئ and شاطىء, قارئ and the same word typed as ى and then a hamza mark (U+0654), شيئا and شيـٔا, هيئة and a PDF's ھيئة, and دولة and بالدولة. Two terms can land on such a word unnoticed. Should any of these be near?
2. **A returned query may not name the wording that's in the translator's pages.**
   - Their query is answered علم, and they don't confirm. It's changed to راية, and then only the guidance is changed. The card says "Now ruled راية", and no longer mentions علم. If the third ruling is لواء instead, it names only راية as the earlier wording.
   - They confirm علم. It's changed to راية, and علم is restored before they confirm again. The card says "Correction to confirm" and "Now ruled علم", and mentions neither راية nor the restoring. Anyone who had begun to put راية in their pages isn't told to take it out.
3. **A restoring can be refused though the screen is up to date.** Another tab rules لواء, and this tab shows it. Even an hour later, or after cancelling the dialog to look, the first Restore is refused with two messages, one of which says "The term has changed since you saw it". The second try works.
4. **The download changes text that starts with a hyphen or an equals sign.** The term "-ism", ruled -وية, comes out as `'-ism` and `'-وية`, and guidance that starts with "- " gets an apostrophe too. That keeps a spreadsheet from running it, but a typesetter isn't told.
5. **One long name hides the glossary's Arabic.** With a name of 77 characters, in a window 1,024 px wide, the whole Arabic column is out of sight until the table is scrolled sideways.
6. **A term shows "Settled" while its pages may have the old wording.** A translator confirms علم and is taken off the book, and the ruling changes to راية. Their query is in none of the editor's trays, so nobody is asked to correct their pages.
7. **A note can be lost during a handover.** The editor writes a note on a term with no ruling and no query, and the next editor removes that term. When the book is handed back, the note is gone from "Your notes".
8. **Any editor can rename another book's invited translator,** by inviting the same address again under another name. That book's team then shows the new name.
