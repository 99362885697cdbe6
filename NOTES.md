# Notes

## Open questions
None.

## Rules that always hold

### Who may see and do what
- **Someone who isn't on a book** sees nothing of it and can't change it, even if they edit other books.
- **A translator** on a book reads its glossary, its rulings and everyone's queries. They ask in their own name, withdraw their own query until it's answered, and confirm rulings on their own queries.
- **A book's editor** reads the same. Only they rule, restore a ruling, allow a pair, list and accept near pairs, look after the list of terms, and choose the translators.
- **An admin** says who is an editor, sees every book's title and editor, and can hand a book to another editor, or to themselves.
- Only an admin shuts someone out or lets them back in: by disabling or enabling an account, or deleting a disabled invitation.
- Nobody but its writer can read or change a private note, or tell that there is one.

### Rulings
- Two terms in one book never share a word, in any of their forms, unless the editor has expressly allowed that pair that word. Three terms on one word are three pairs. Accepting a near pair never allows it.
- Every saved book opens with all of its terms.
- Every near pair is either on the editor's list, or was accepted by the book's editor with its present names and forms.
- Vowel marks and stretching never make two renderings count as different words.
- Respelling never carries a permission or a confirmation over to another name.
- Comparing, searching and respelling never alter stored Arabic. A proposal and every form of a ruling are kept exactly as they were typed.
- A ruling is never edited or erased. It's replaced by the next one, and stays in the term's history.
- Once the editor has begun typing a ruling, a ruling given since, in any tab, is never replaced without a warning.
- A restored ruling has exactly the forms and guidance of the one that the editor chose, mark for mark and in the same order.

### Confirmations
- When a ruling is changed, everyone who asked about that term gets their query back to confirm.
- A confirmation of an old ruling never counts for its replacement, even if the wording later changes back.
- A returned query names every replaced wording that its asker has been given, from their last confirmation onward.
- The editor's reply stays on its query, on the asker's desk and the term's screen, whatever rulings follow.
- Only the translator who asked can confirm, and only the ruling that's in force.
- What a translator asked is never rewritten, and an answered query is never removed.

## Other rules that a user would notice
- Comparison also ignores invisible characters such as direction marks, extra spaces, the wasla, Quranic annotation signs, a madda on any letter but alif, letter shapes pasted from a PDF, and a Persian keyboard's ک and ی.
- The shadda is an optional mark, so عِلْم and عَلَّمَ are one word.
- A missing hamza, ة for ه, ى for ي and the article ال each make another word, so أمة and امة are two, and so are دولة and الدولة. So do the madda of آ (سمآء and سماء), punctuation, a hamza typed after ى, and the ھ that some PDFs give for ه.
- A ruling's forms are its wording and up to five extra forms, which are typed one to a line, and each have a wording's limits. Blank lines are left out. A sixth, or an exact repeat within the ruling, is refused. A proposal is one wording, and is compared with every form.
- Wherever a ruling is shown, so are its forms, in order. The download's last column has the extra ones, one to a line. A warning names only the forms that it's about.
- A pair stays allowed a word while the two terms keep their names and both keep that word, in any form. For a further word, or one on which they part and meet again, the editor is asked again.
- A new vowel mark, new guidance, or adding, dropping or reordering forms, is a change of ruling, so the queries go back.
- Under "Was ruled", a returned query lists every wording from the ruling that its asker last confirmed onward, or else from the one that answered them. Each spelling is listed once, oldest first, and the exact wording in force is left out.
- A returned query lists as dropped each extra form that the term has had since its asker last confirmed it, or was answered, unless that exact spelling is still among its forms.
- Near words need no tick and stop nothing. They bring a milder warning as someone types a proposal or a ruling, and on a waiting query, even between terms that also share a word.
- Two terms that have near forms, and share no word, are a near pair. Accepting one takes it off the editor's list, adds no ruling and sends nothing back.
- The editor's list shows all of a pair's forms, and marks those that are near one of the other term's, by more than color.
- An accepted pair's exact spellings bring no near warning between those two terms. The whole team sees it named on both terms' screens, where the editor can take it back.
- An acceptance ends for good when either term takes another name, or its forms change at all, even in their order. Accepting from a screen older than such a change is refused. New guidance, a name's capitals or spacing, or a new editor does neither.
- A new editor doesn't inherit the notes. Their writer can't read them either, unless the book is handed back.
- The editor can't dismiss a query, and there's no limit on asking. One that was sent in error waits until it's withdrawn or ruled on, even if its asker has left.
- Anyone can create an account, and sees no book until its editor adds them. Editors see every account's address, and can invite translators, or delete a translator's invitation that isn't disabled.
- An invitation can't be deleted while its person is on a book. The refusal doesn't say which book.
- An editor who is demoted loses their books at once, and an admin then hands them over.
- A translator who is taken off a book leaves their queries behind, and has them again if they're added back.
- A translator who is made the book's editor still confirms their own earlier queries, in a "To confirm" tray of their own. They keep their place on the team for when the book is handed on, or they're demoted.
- Terms that differ only in capitals, spacing or invisible marks are one term. The shapes of punctuation that README.md lists count as capitals do, here and below. A second sense needs its own name, such as "state (condition)".
- Two terms that an earlier release saved under such shapes stay two, each with its own rulings, queries, note and ticks. A name goes to the one whose punctuation it has, or else to the older. Neither can be respelled to a name that goes to the other, and no third can be made.
- A name, a title or a quoted sentence that has only spaces and invisible marks is refused as a blank one is. One that's already saved stays. Such a term can be respelled, and such a book's author changed.
- A box of the ruling form follows the ruling in force until the editor types something else in it, or picks a proposal. If any ruling is given after that, even by restoring or respelling in the same tab, their text stays and their next save is stopped with a warning. A second press saves.
- Refiling opens the other term as a link would. Back then puts a half-typed ruling in its boxes again. It's quoted in a notice instead if they return by a link, if the term has been ruled on since they began, or if they had picked a proposal or ticked a pair.
- Wording needs at least one Arabic letter. Repeating a ruling exactly is refused.
- Respelling a term that has a ruling is a new ruling, with the same forms and guidance. Each term that shares a word with it needs a fresh tick, or nothing is saved. The editor is first told whose queries will go back, and the history then shows the earlier name.
- A respelling sends every answered query back, saying what the term was respelled from, along with any wording that it already had to correct. A waiting query stays waiting.
- A query names each of the term's other names since its asker last confirmed it, or was answered. Here a name with another shape of punctuation is another name.
- Once any ruling has followed the editor's reply, even a respelling, the reply says which ruling it was given under.
- A tick is for two names, and the words that its warning showed. If any of those changes before the editor saves, it's cleared. From an old screen, it counts for no other term, name or word.
- Changing only a name's capitals, spacing or invisible marks adds no ruling and sends nothing back. Nor does respelling a term with no ruling. Terms that an earlier release respelled stay as they are.
- Restoring an earlier ruling gives it again as a new ruling, under the term's present name. The whole team sees which one was restored, by whom and when. The editor is first shown its forms, its guidance, any near words and whose queries will go back.
- A restoring sends every answered query back, even one whose asker had confirmed the ruling that's restored. A waiting query stays waiting.
- A restoring brings back no old permission or acceptance. A word that another term has needs a tick, as in any ruling, unless the two still share it.
- An earlier ruling with exactly the forms and guidance in force can't be restored.
- A restoring is refused if the term has been ruled on, restored or respelled, even in its capitals, since the editor's screen showed it. They then start afresh. A query that has come in doesn't stop it.
- The editor can remove a term that has no ruling and no query.
- A ruling that the editor types answers every query that's waiting on its term, and is refused if one has come in that the editor hasn't seen.
- A query about a term that has a ruling still waits for the editor. They may uphold the ruling for it, which leaves other confirmations alone, or refile it under another term.
- A first ruling needs confirming too, and each query is confirmed separately.
- A proposal that clashes is flagged, and can still be sent. Proposals aren't compared with one another.
- The editor's desk and the glossary don't wait for a confirmation from someone who has left the book. They do wait for someone who is only disabled.
- Searching the glossary or the notes finds all or part of any form, ignoring whatever comparison does, and a form that as a whole is near the search. In other text it ignores only capitals, accents and vowel marks.
- In the glossary, every form ends at one right edge, on a phone too.
- The downloaded glossary has only the terms with a ruling. Saving a blank note erases it.
