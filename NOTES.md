# Notes

## Open questions
None.

## Rules that always hold

### Who may see and do what
- **Someone who isn't on a book** sees nothing of it and can't change it, even if they edit other books.
- **A translator** on a book reads its glossary, its rulings and everyone's queries. They ask in their own name, and withdraw their own query until it's answered.
- **A book's editor** reads the same. Only they rule, restore a ruling, allow a pair, list and accept near pairs, look after the list of terms, and choose the translators.
- **An admin** says who is an editor, sees every book's title and editor, and can hand a book to another editor, or to themselves. Only an admin disables or enables an account, or deletes a disabled invitation.
- Nobody but its writer can read or change a private note, or tell that there is one.

### Rulings
- Two terms in one book never share a word, in any of their forms, unless the editor has expressly allowed that pair that word. Three terms on one word are three pairs. Accepting a near pair never allows it.
- Vowel marks and stretching never make two renderings count as different words.
- Every near pair is either on the editor's list, or was accepted by the book's editor with its present names and forms.
- A proposal and every form of a ruling are kept exactly as they were typed. Comparing, searching and respelling never alter them, and a restored ruling has exactly the forms and guidance of the chosen one, in order.
- A ruling is never edited or erased. It's replaced by the next one, and stays in the term's history.
- Respelling never carries a permission or a confirmation over to another name.
- Once the editor has begun typing a ruling, a ruling given since, in any tab, is never replaced without a warning.
- Every saved book opens with all of its terms.

### Confirmations
- When a ruling is changed, everyone who asked about that term gets their query back to confirm.
- Only the translator who asked can confirm, and only the ruling that's in force. A confirmation of an old ruling never counts for its replacement, even if the wording later changes back.
- A returned query names every replaced wording that its asker has been given, from their last confirmation onward.
- What a translator asked is never rewritten, and an answered query is never removed. The editor's reply stays on it, on the asker's desk and the term's screen, whatever rulings follow.

## Other rules that a user would notice

### Words and forms
- Comparison also ignores the shadda, invisible characters such as direction marks, extra spaces, the wasla, Quranic annotation signs, a madda on any letter but alif, letter shapes pasted from a PDF, and a Persian keyboard's ک and ی. So عِلْم and عَلَّمَ are one word.
- A missing hamza, ة for ه, ى for ي, the article ال, the madda of آ and punctuation each make another word, so أمة and امة are two.
- Each form needs an Arabic letter, and has a wording's limits. Extra forms are typed one to a line, and blank lines are left out. A sixth, or an exact repeat within the ruling, is refused.
- Wherever a ruling is shown, so are its forms, in order. In the glossary they end at one right edge, on a phone too. A warning names only the forms that it's about.
- A proposal is one wording. It's compared with every form of the rulings, and not with other proposals. One that clashes is flagged, and can still be sent.

### Ticks
- A tick is for two names, and the words that its warning showed. If any of those changes before the editor saves, it's cleared. From an old screen, it counts for no other term, name or word.
- A pair stays allowed a word while the two terms keep their names and both keep that word, in any form. Anything else needs a fresh tick, or nothing is saved: a further word, one on which they part and meet again, even by restoring, and every word that a respelled term shares.

### Near pairs
- Near words need no tick and stop nothing. Their warning comes as someone types a proposal or a ruling, and on a waiting query, even between terms that also share a word.
- Two terms that have near forms, and share no word, are a near pair. The editor's list shows all of their forms, and marks the near ones by more than color.
- Accepting a pair takes it off the list, and quiets the warning between its exact spellings. It adds no ruling and sends nothing back. The whole team sees it named on both terms' screens, where the editor can take it back.
- An acceptance ends for good when either term takes another name, or its forms change at all, even in their order, and no restoring brings it back. Accepting or taking back from a screen older than such a change is refused. New guidance, a respelling that counts as the same name, or a new editor does neither.

### New rulings, and what they send back
- A new vowel mark, new guidance, adding, dropping or reordering forms, a restoring, and giving a ruled term another name each make a new ruling. Every answered query then goes back, whichever ruling its asker had confirmed, and the editor is first told whose. Typing or restoring exactly the ruling in force is refused.
- A ruling that the editor types answers every query that's waiting on its term, and is refused if one has come in that they haven't seen. A restoring or a respelling leaves those waiting, and isn't stopped by one.
- A respelling keeps the forms and guidance, and the history shows the earlier name. It adds no ruling if the term has none, or if the two names count as one.
- A restoring keeps the term's present name. The editor is first shown the ruling's forms, its guidance and any near words, and the whole team then sees which one was restored, by whom and when.
- A restoring is refused if the term has been ruled on, restored or respelled, even in its capitals, since the editor's screen showed it. They then start afresh.

### Queries
- A query about a term that has a ruling still waits for the editor. They may uphold the ruling for it, which leaves other confirmations alone, or refile it under another term.
- The editor can't dismiss a query, and there's no limit on asking. One that was sent in error waits until it's withdrawn or ruled on, even if its asker has left.
- A first ruling needs confirming too, and each query is confirmed separately.
- A returned query lists what its term has had from the ruling that its asker last confirmed onward, or else from the one that answered them:
  - under "Was ruled", each wording but the exact one in force, once and oldest first;
  - under "Dropped", each extra form whose exact spelling is no longer among the term's forms;
  - each of the term's other names. Here another shape of punctuation makes another name.
- Once any ruling has followed the editor's reply, even a respelling, the reply says which ruling it was given under.

### The ruling form
- A box follows the ruling in force until the editor types something else in it, or picks a proposal. If any ruling is given after that, even by restoring or respelling in the same tab, their text stays and their next save is stopped with a warning. A second press saves.
- Refiling opens the other term as a link would. Back then puts a half-typed ruling in its boxes again. It's quoted in a notice instead if they return by a link, if the term has been ruled on since they began, or if they had picked a proposal or ticked a pair.

### Terms, the glossary and notes
- A second sense needs its own name, such as "state (condition)".
- Two terms that an earlier release saved under names that differ only in the shapes of their punctuation stay two, each with its own rulings, queries, note and ticks. A name goes to the one whose punctuation it has, or else to the older. Neither can be respelled to a name that goes to the other, and no third can be made.
- A name, a title or a quoted sentence that has only spaces and invisible marks is refused as a blank one is. One that's already saved stays. Such a term can be respelled, and such a book's author changed.
- The editor can remove a term that has no ruling and no query.
- Searching the glossary or the notes finds all or part of any form, ignoring whatever comparison does, and a form that as a whole is near the search. In other text it ignores only capitals, accents, vowel marks and the shapes of punctuation that README.md lists.
- The download has only the terms with a ruling. Its last column has the extra forms, one to a line.
- Saving a blank note erases it. A new editor doesn't inherit the notes, and their writer can't read them either, unless the book is handed back.

### People
- Anyone can create an account, and sees no book until its editor adds them. Editors see every account's address, and can invite translators, or delete a translator's invitation that isn't disabled.
- An invitation can't be deleted while its person is on a book. The refusal doesn't say which book.
- An editor who is demoted loses their books at once, and an admin then hands them over.
- A translator who is taken off a book leaves their queries behind, and has them again if they're added back. The desk and the glossary go on waiting for one who is only disabled.
- A translator who is made the book's editor still confirms their own earlier queries, in a "To confirm" tray of their own. They keep their place on the team for when the book is handed on, or they're demoted.
