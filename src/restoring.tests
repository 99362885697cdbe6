// Putting an earlier ruling back.
import server/scenarios
import ./account { signed_in }
import ./cast { Cast }
import ./main { play }
import ./term { Name }

with scenarios

fn restorable(desk: Cast, name: Name) -> List<Int> {
  desk.dossier(name).rulings.filter(it => it.can_be_restored).map(it => it.number)
}

test "a ruling is restored whole, unless it's in force or there's no such ruling" {
  play(() => {
    desk = Cast()
    desk.rule("state", "دَوْلة", guidance: "Print the vowels.", extra: ["دُوَل", "ولايـة"])
    desk.rule("state", "كيان")
    history = desk.dossier("state").rulings.map(it => it.wording)
    desk.restore("state", 1)
    expect desk.in_force("state") == (3, ["دَوْلة", "دُوَل", "ولايـة"], "Print the vowels.")
    expect desk.dossier("state").rulings[1..].map(it => it.wording) == history
    expect restorable(desk, "state") == [2]

    before = desk.dossier("state")
    for number in [1, 3] {
      expect desk.restore("state", number) fails e and e.message == "That's the ruling already."
    }

    for number in [0, -1, 4, 99] {
      expect desk.restore("state", number) fails e and e.message == "The term has no such ruling."
    }

    expect desk.dossier("state") == before
    desk.restore("state", 2)
    expect desk.in_force("state") == (4, ["كيان"], "")
    expect desk.dossier("state").rulings.map(it => it.restored_from) == [2, 1, none, none]
    _ = desk.add_term("nation")
    expect desk.restore("nation", 1) fails e and e.message == "The term has no such ruling."
  })
}

test "a vowel mark, the order of the forms or the guidance is enough to restore" {
  (first, second, guidance) =
    each(("دُول", "ولاية ", ""), ("ولاية ", "دول", ""), ("دول", "ولاية ", "No vowels."))
  play(() => {
    desk = Cast()
    desk.rule("state", "دولة", extra: ["دول", "ولاية "])
    desk.rule("state", "دولة", guidance: guidance, extra: [first, second])
    expect restorable(desk, "state") == [1]
    desk.restore("state", 1)
    expect desk.in_force("state") == (3, ["دولة", "دول", "ولاية "], "")
  })
}

test "a restoring is never shown as a respelling, nor a respelling as a restoring" {
  play(() => {
    desk = Cast()
    desk.rule("nation", "أمة")
    desk.rule("nation", "شعب")
    desk.respell("nation", "the nation")
    expect restorable(desk, "the nation") == [1]
    desk.restore("the nation", 1)
    expect desk.in_force("the nation") == (4, ["أمة"], "")

    desk.restore("the nation", 3)
    desk.respell("the nation", "a nation")
    expect desk.dossier("a nation").rulings
        .map(it => (it.name, it.respelled_from, it.restored_from))
      == [
        ("a nation", "the nation", none),
        ("the nation", none, 3),
        ("the nation", none, 1),
        ("the nation", "nation", none),
        ("nation", none, none),
        ("nation", none, none),
      ]
  })
}

test "answered queries go back, whichever ruling they confirmed, and a waiting one still waits" {
  play(() => {
    desk = Cast()
    desk.ask(desk.rami, "power", "قوة")
    desk.ask(desk.nour, "power", "قوة")
    desk.rule("power", "قوة")
    desk.confirm(desk.rami, "power")
    desk.rule("power", "سلطة", extra: ["سلطات"])
    desk.confirm(desk.nour, "power")
    (restoring, late) = (desk.restoring("power", 1), desk.confirming(desk.rami, "power"))
    desk.ask(desk.rami, "power", "نفوذ")
    desk.hala.send(restoring)
    expect desk.rami.send(late) fails e and e.message.contains("The ruling has changed")
    expect desk.statuses("power") == [:returned, :returned, :waiting]

    answers = desk.dossier("power").queries.filter_map(it => it.answer)
    expect answers.map(it => (it.wording, it.replaces)) == [("قوة", ["سلطة"]), ("قوة", ["سلطة"])]
    expect answers[1].dropped == ["سلطات"]

    desk.rule("power", "نفوذ")
    expect desk.statuses("power") == [:returned, :returned, :ruled]
  })
}

test "a word that another term has needs a tick, even if the pair was once allowed it" {
  (is_extra, was_allowed) = (each(false, true), each(false, true))
  play(() => {
    desk = Cast()
    if was_allowed { desk.rule("science", "عِلْم") }
    if is_extra {
      desk.rule("flag", "لواء", allowed: ["science"], extra: ["عَلَم"])
    } else {
      desk.rule("flag", "عَلَم", allowed: ["science"])
    }

    desk.rule("flag", "راية")
    if not was_allowed { desk.rule("science", "عِلْم") }
    before = desk.dossier("flag")
    expect desk.restore("flag", 1) fails e and e.message.contains("“science” already has")
    expect desk.dossier("flag") == before

    desk.restore("flag", 1, allowed: ["science"])
    expect desk.dossier("flag").rulings[0].allowed_with == ["science"]
  })
}

test "a word that's still shared needs no tick, and one that was given up isn't shown as shared" {
  play(() => {
    desk = Cast()
    desk.rule("flag", "عَلَم")
    desk.rule("science", "عِلْم", allowed: ["flag"])
    desk.rule("flag", "عَلَم", guidance: "Print the vowels.")
    desk.restore("flag", 1)
    desk.rule("science", "معرفة")
    desk.restore("flag", 2)
    expect desk.dossier("flag").rulings.map(it => it.allowed_with)
      == [[], ["science"], ["science"], []]
  })
}

test "restoring other forms ends an acceptance and revives none, but other guidance leaves it" {
  play(() => {
    desk = Cast()
    desk.rule("state", "دولة")
    desk.rule("polity", "الدولة")
    desk.rule("polity", "الدولة", guidance: "With its article.")
    desk.hala.send(desk.accepting())
    desk.restore("polity", 1)
    expect desk.near_pairs().is_empty()

    desk.rule("polity", "«دولة»")
    desk.restore("polity", 1)
    expect desk.near_pairs().size == 1
    desk.hala.send(desk.accepting())
    desk.restore("polity", 4)
    expect desk.near_pairs().size == 1
  })
}

type Change = ruled | restored | respelled | capitalized

test "a restoring is refused if the term has changed since the editor saw it" {
  change: Change = each(:ruled, :restored, :respelled, :capitalized)
  play(() => {
    desk = Cast()
    desk.rule("flag", "علم")
    desk.rule("flag", "بيرق")
    desk.rule("flag", "راية")
    late = desk.restoring("flag", 1)
    match change {
      :ruled => desk.rule("flag", "لواء")
      :restored => desk.restore("flag", 2)
      :respelled => desk.respell("flag", "banner")
      :capitalized => desk.respell("flag", "Flag")
    }

    name: Name = Text(desk.names()[0])
    before = desk.dossier(name)
    expect desk.hala.send(late) fails e and e.message.contains("changed since you saw it")
    expect desk.dossier(name) == before
  })
}

test "only the book's present editor restores a ruling, and in their own name" {
  play(() => {
    desk = Cast()
    desk.rule("freedom", "حرية")
    desk.rule("freedom", "تحرر")
    restoring = desk.restoring("freedom", 1)
    expect desk.rami.send(restoring) fails e and e.kind is :forbidden
    expect signed_in("admin").send(restoring) fails e and e.kind is :not_found

    desk.hand_over_to("nour")
    expect desk.hala.send(restoring) fails e and e.kind is :not_found
    desk.nour.send(restoring)
    expect Cast { ..desk, hala: desk.nour }.dossier("freedom").rulings
        .map(it => (it.wording, it.editor))
      == [("حرية", "nour"), ("تحرر", "hala"), ("حرية", "hala")]
  })
}
