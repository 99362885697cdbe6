# Notes

## Open questions
- **Should a book's title, or a quoted sentence, be refused if it has only invisible marks?** Neither is. Only names are, both a term's and a person's.

## Rules that always hold

### Who may see and do what
- **Someone who isn't on a book** sees nothing of it and can't change it, even if they edit other books.
- **A translator** on a book reads its glossary, its rulings and everyone's queries. They ask in their own name, withdraw their own query until it's answered, and confirm rulings on their own queries.
- **A book's editor** reads the same. Only they rule, allow a pair, look after the list of terms, and choose the translators.
- **An admin** says who is an editor, sees every book's title and editor, and can hand a book to another editor, or to themselves.
- Only an admin shuts someone out or lets them back in: by disabling or enabling an account, or deleting a disabled invitation.
- Nobody but its writer can read or change a private note, or tell that there is one.

### Rulings
- Two terms in one book never share a word unless the editor has expressly allowed that pair. Three terms on one word are three pairs.
- Vowel marks and stretching never make two renderings count as different words.
- Respelling never carries a permission or a confirmation over to another name.
- Comparing, searching and respelling never alter stored Arabic. A proposal and a ruling are kept exactly as they were typed.
- A ruling is never edited or erased. It's replaced by the next one, and stays in the term's history.

### Confirmations
- When a ruling is changed, everyone who asked about that term gets their query back to confirm.
- A confirmation of an old ruling never counts for its replacement, even if the wording later changes back.
- Only the translator who asked can confirm, and only the ruling that's in force.
- What a translator asked is never rewritten, and an answered query is never removed.

## Other rules that a user would notice
- Comparison also ignores invisible characters such as direction marks, extra spaces, the wasla, Quranic annotation signs, a madda on any letter but alif, letter shapes pasted from a PDF, and a Persian keyboard's ک and ی.
- The shadda is an optional mark, so عِلْم and عَلَّمَ are one word.
- A missing hamza, ة for ه, ى for ي and the article ال each make another word, so أمة and امة are two, and so are دولة and الدولة. So do the madda of آ (سمآء and سماء), punctuation, a hamza typed after ى, and the ھ that some PDFs give for ه.
- A pair stays allowed while the two terms keep their names and stay on that word. If they part and meet again, on any word, the editor is asked again.
- A new vowel mark, or new guidance, is a change of ruling, so the queries go back.
- A new editor doesn't inherit the notes. Their writer can't read them either, unless the book is handed back.
- The editor can't dismiss a query, and there's no limit on asking. One that was sent in error waits until it's withdrawn or ruled on, even if its asker has left.
- Anyone can create an account, and sees no book until its editor adds them. Editors see every account's address, and can invite translators, or delete a translator's invitation that isn't disabled.
- An invitation can't be deleted while its person is on a book. The refusal doesn't say which book.
- An editor who is demoted loses their books at once, and an admin then hands them over.
- A translator who is taken off a book leaves their queries behind, and has them again if they're added back.
- A translator who is made the book's editor still confirms their own earlier queries, in a "To confirm" tray of their own. They keep their place on the team for when the book is handed on, or they're demoted.
- Terms that differ only in capitals, spacing or invisible marks are one term. A second sense needs its own name, such as "state (condition)".
- A name that has only spaces and invisible marks is refused as a blank one is. One that's already saved stays, and such a term can be respelled.
- A box of the ruling form follows the ruling in force until the editor types something else in it, or picks a proposal. If the ruling changes after that, their next save is stopped with a warning.
- Wording needs at least one Arabic letter. Repeating a ruling exactly is refused.
- Respelling a term that has a ruling is a new ruling, with the same wording and guidance. Each term that shares its word needs a fresh tick, or nothing is saved. The editor is first told whose queries will go back, and the history then shows the earlier name.
- A respelling sends every answered query back, saying what the term was respelled from, along with any wording that it already had to correct. A waiting query stays waiting.
- A query names each of the term's other names since its asker last confirmed it, or was answered. It keeps the editor's reply through a respelling, though not through any other new ruling.
- A tick is for two names. If either term takes another before the editor saves, it's cleared, and doesn't count from an old screen.
- Changing only a name's capitals, spacing or invisible marks adds no ruling and sends nothing back. Nor does respelling a term with no ruling. Terms that an earlier release respelled stay as they are.
- The editor can remove a term that has no ruling and no query.
- A ruling answers every query that's waiting on its term, and is refused if one has come in that the editor hasn't seen.
- A query about a term that has a ruling still waits for the editor. They may uphold the ruling for it, which leaves other confirmations alone, or refile it under another term.
- A first ruling needs confirming too, and each query is confirmed separately.
- A proposal that clashes is flagged, and can still be sent. Proposals aren't compared with one another.
- The editor's desk and the glossary don't wait for a confirmation from someone who has left the book. They do wait for someone who is only disabled.
- Searching the glossary or the notes finds all or part of a ruling's wording, ignoring whatever comparison does. In other text it ignores only capitals, accents and vowel marks.
- The downloaded glossary has only the terms with a ruling. Saving a blank note erases it.
