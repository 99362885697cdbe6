#!/usr/bin/env python3
"""Fills the built server with a very long book, restarts it, and reads each screen's data back."""
import re, time
from built_server import PASSWORD, Person, server, wait_for

TERMS, QUERIES_PER_TERM = 1000, 3
LETTERS = "بتثجحخدذرز"


def join(email):
    person, details = Person(), {"name": "Rami", "email": email, "password": PASSWORD}
    person.call("account/join", **details)
    code = wait_for(lambda: re.search(r"mail: +(\w+-\w+-\w+)\n", open("server.log").read()))
    person.call("account/join", code=code[1], **details)
    return person


def longest_wording(number):
    # The ligature grows to 18 characters when it's compared, which is the most that any does.
    word = "".join(LETTERS[int(digit)] for digit in str(number))
    return word.ljust(120, "ﷺ" if number < 10 else "ـ")


def fill(editor, translator, book):
    for number in range(TERMS):
        wording = longest_wording(number)
        question = {"sentence": "word " * 400, "place": "", "proposal": wording, "comment": ""}
        for _ in range(QUERIES_PER_TERM):
            term = translator.call("queries/ask", book_id=book, name=f"term {number}", question=question)
        if number % 2 == 0:
            matter = editor.call("terms/one", book_id=book, term_id=term)["matter"]
            decision = {"wording": wording, "extra_forms": "", "guidance": "g" * 1000, "allowed": []}
            editor.call("terms/rule", book_id=book, seen=matter, decision=decision)


def ticks(ids, forms):
    return [{"id": id, "name": name, "forms": forms} for name, id in ids.items()]


def add_terms(editor, book, names):
    return {name: editor.call("glossary/add", book_id=book, name=name) for name in names}


def crowd_one_word(editor, translator, book, ids):
    """Gives all the terms one word, and the last one 500 answered queries and 2,500 that wait."""
    names = list(ids)
    question = {"sentence": "word " * 400, "place": "", "proposal": "علم", "comment": ""}
    for _ in range(500):
        translator.call("queries/ask", book_id=book, name=names[-1], question=question)
    for term in ids.values():
        matter = editor.call("terms/one", book_id=book, term_id=term)["matter"]
        decision = {"wording": "عَلَم", "extra_forms": "", "guidance": "", "allowed": ticks(ids, ["علم"])}
        editor.call("terms/rule", book_id=book, seen=matter, decision=decision)
    for _ in range(2500):
        translator.call("queries/ask", book_id=book, name=names[-1], question=question)
    return term


def rule(editor, book, name, forms, allowed=(), call=Person.call):
    term = editor.call("glossary/add", book_id=book, name=name)
    matter = editor.call("terms/one", book_id=book, term_id=term)["matter"]
    decision = {"wording": forms[0], "extra_forms": "\n".join(forms[1:]), "guidance": "", "allowed": allowed}
    call(editor, "terms/rule", book_id=book, seen=matter, decision=decision)
    return term


def six_forms(number, ending=""):
    return [(letter + longest_wording(number))[:120 - len(ending)] + ending for letter in "سشصضطظ"]


def timed(person, export, **arguments):
    start = time.monotonic()
    result = person.call(export, **arguments)
    print(f"{export}: {(time.monotonic() - start) * 1000:.0f} ms")
    return result


def restore(editor, book, term, number, allowed=()):
    version = editor.call("terms/one", book_id=book, term_id=term)["version"]
    timed(editor, "terms/restore", book_id=book, seen=version, number=number, allowed=allowed)
    return timed(editor, "terms/one", book_id=book, term_id=term)


with server():
    hala, rami = Person(), join("rami@example.com")
    hala.call("account/sign_in", email="hala@example.com", password=PASSWORD)
    book = hala.call("books/open", details={"title": "The Long Nation", "author": ""})
    hala.call("team/add", book_id=book, email="rami@example.com")
    fill(hala, rami, book)

with server():
    half = TERMS * QUERIES_PER_TERM // 2
    assert timed(rami, "books/mine")[0]["to_do"] == {"to_rule_on": 0, "to_confirm": half}
    counts = timed(hala, "desk/open", book_id=book, page=1)["counts"]
    assert (counts["waiting"], counts["with_translators"], counts["clashing"]) == (half, half, 0), counts
    wordings = [entry["wording"] for entry in timed(rami, "glossary/list", book_id=book)]
    assert wordings == [longest_wording(n) if n % 2 == 0 else "" for n in range(TERMS)]

    names = [f"sense {number}".ljust(80, "s") for number in range(100)]
    ids = add_terms(hala, book, names)
    term = crowd_one_word(hala, rami, book, ids)
    timed(hala, "glossary/respell", book_id=book, term_id=term, allowed=ticks(ids, ["علم"]),
          seen={"ruling_number": 1, "answered": 500}, change={"was": names[-1], "now": "flag"})
    cards = timed(hala, "terms/one", book_id=book, term_id=term)["queries"]
    assert [card["status"] for card in cards] == ["returned"] * 500 + ["waiting"] * 2500

    # The term leaves its word and is restored to it, with all 99 pairs, while 2,500 more queries wait.
    rule(hala, book, "flag", ["راية"])
    question = {"sentence": "word " * 400, "place": "", "proposal": "علم", "comment": ""}
    for _ in range(2500):
        rami.call("queries/ask", book_id=book, name="flag", question=question)
    dossier = restore(hala, book, term, 1, ticks(ids, ["علم"]))
    assert [card["status"] for card in dossier["queries"]] == ["returned"] * 3000 + ["waiting"] * 2500
    assert len(dossier["shares_with"]) == 99

    # Every term has six of the longest forms. The last 300 are all near one another.
    book = hala.call("books/open", details={"title": "Many Forms", "author": ""})
    hala.call("team/add", book_id=book, email="rami@example.com")
    for number in range(TERMS - 300):
        rule(hala, book, f"term {number}", six_forms(number))
    for number in range(300):
        forms = six_forms(TERMS, format(number, "09b").replace("0", ".").replace("1", "!"))
        term = rule(hala, book, f"near {number}", forms)
    tray = timed(hala, "desk/open", book_id=book, tray="near_pairs", page=1)
    assert tray["counts"]["near_pairs"] == 300 * 299 // 2
    timed(hala, "near_pairs/accept", book_id=book, seen=tray["pairs"][0]["pairing"])
    assert len(timed(rami, "terms/rivals", book_id=book, name="", wordings=forms)["near"]) == 299
    assert timed(rami, "glossary/list", book_id=book)[-1]["extra_forms"] == forms[1:]

    # A hundred more share all six of their words.
    forms, ids = six_forms(TERMS + 1), add_terms(hala, book, names)
    for name in names[:-1]:
        rule(hala, book, name, forms, ticks(ids, forms))
    term = rule(hala, book, names[-1], forms, ticks(ids, forms), call=timed)
    timed(hala, "glossary/respell", book_id=book, term_id=term, allowed=ticks(ids, forms),
          seen={"ruling_number": 1, "answered": 0}, change={"was": names[-1], "now": "flag"})
    assert [it["forms"] for it in timed(hala, "terms/one", book_id=book, term_id=term)["shares_with"]] == [forms] * 99
    timed(rami, "glossary/list", book_id=book)

    # The last of them goes through 100 more rulings, which 100 queries then list, and has its first one back.
    for _ in range(100):
        rami.call("queries/ask", book_id=book, name="flag", question=question)
    for number in range(100):
        rule(hala, book, "flag", six_forms(TERMS + 2 + number))
    dossier = restore(hala, book, term, 1, ticks(ids, forms))
    restored = dossier["rulings"][0]
    assert (restored["number"], [restored["wording"]] + restored["extra_forms"]) == (103, forms)
    replaced = [six_forms(TERMS + 2 + number)[0] for number in range(100)]
    assert [card["answer"]["replaces"] for card in dossier["queries"]] == [replaced] * 100
    assert len(dossier["shares_with"]) == 99
