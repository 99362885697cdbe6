#!/usr/bin/env python3
"""Opens two books that were saved by the last release before extra forms and near pairs.

In before_extra_forms.tgz, Rami has asked about each term and confirmed its one ruling. The second
book's title is only a direction mark, and so is the sentence of its second query.
"""
import pathlib, tarfile
from built_server import PASSWORD, Person, server

with tarfile.open(pathlib.Path(__file__).with_name("before_extra_forms.tgz")) as saved:
    saved.extractall()


def glossary(book):
    entries = hala.call("glossary/list", book_id=book)
    assert all(it["standing"] == "settled" and it["extra_forms"] == [] for it in entries), entries
    return [(it["name"], it["wording"], it["shares_with"]) for it in entries]


def near_pairs(book):
    return hala.call("desk/open", book_id=book, tray="near_pairs", page=1)["pairs"]


def names(pairs):
    return [(it["first"]["name"], it["second"]["name"]) for it in pairs]


with server():
    hala = Person()
    hala.call("account/sign_in", email="hala@example.com", password=PASSWORD)
    untitled, book = [it["id"] for it in hala.call("books/mine")]
    assert glossary(book) == [("state", "دولة", ""), ("polity", "الدولة", ""), ("government", "«دولة»", ""),
                              ("authority", "سلطة", ""), ("power", "قوة / سلطة", "")]
    pairs = near_pairs(book)
    assert names(pairs) == [("state", "polity"), ("state", "government"), ("polity", "government")]
    hala.call("near_pairs/accept", book_id=book, seen=pairs[0]["pairing"])

    # The pair is still allowed, and what looks blank stays.
    assert glossary(untitled) == [("science", "عِلْم", "flag"), ("flag", "عَلَم", "science")]
    flag = hala.call("glossary/list", book_id=untitled)[1]["id"]
    dossier = hala.call("terms/one", book_id=untitled, term_id=flag)
    assert dossier["queries"][0]["question"]["sentence"] == "\u200f"
    decision = {"wording": "عَلَم", "extra_forms": "أعلام", "guidance": "", "allowed": []}
    hala.call("terms/rule", book_id=untitled, seen=dossier["matter"], decision=decision)
    version = hala.call("terms/one", book_id=untitled, term_id=flag)["version"]
    hala.call("terms/restore", book_id=untitled, seen=version, number=1, allowed=[])
    details = {"title": "\u200f", "author": ""}
    hala.call("books/retitle", book_id=untitled, change={"was": details, "now": details | {"author": "Hart"}})

with server():
    assert names(near_pairs(book)) == [("state", "government"), ("polity", "government")]
    rulings = hala.call("terms/one", book_id=untitled, term_id=flag)["rulings"]
    assert [(it["wording"], it["extra_forms"], it.get("restored_from")) for it in rulings] == [
        ("عَلَم", [], 1), ("عَلَم", ["أعلام"], None), ("عَلَم", [], None)]
