// Calls that reach the server together. Each test says what holds whichever of them wins.
import calls { Seen }
import tasks
import server/scenarios { Call, Reply, wait }
import ./cast { Cast }
import ./glossary
import ./main { play }
import ./queries
import ./term { Wording }

with scenarios

// How many milliseconds a caller waits before sending. A call takes several, so most runs overlap.
// A scene with no parameters is only run in a dozen orders, and one that takes these in hundreds.
type Lag = Int where 0 <= it <= 8

fn race(racers: [Call], lags: [Lag]) -> List<Reply> {
  simulate(only: [], () => {
    tasks.map_index(racers.size, i => {
      wait(1ms * lags[i])
      racers[i].send()
    })
  })
}

fn is_accepted(reply: Reply) -> Bool { reply.status() is 200 | 204 }

test "of three rulings that reach for one word at once, just one is given" (lags: [Lag; 3]) {
  play(() => {
    desk = Cast()
    rulings = [
      desk.ruling("science", "عِلْم"), desk.ruling("flag", "عَلَم"), desk.ruling("lore", "عـلم"),
    ]
    replies = race(rulings.map(it => desk.hala.new_call(it)), lags)
    expect replies.count(it => it.contains("already has this word")) == 2

    listed = desk.rami.send(Server.glossary.list(desk.book))
    expect listed.count(it => it.words == "علم") == 1
    expect listed.map(it => it.words == "علم") == replies.map(is_accepted)
  })
}

test "of two rulings on one term at once, the later is refused" (lags: [Lag; 2]) {
  play(() => {
    desk = Cast()
    rulings = [desk.ruling("state", "دولة"), desk.ruling("state", "ولاية")]
    replies = race(rulings.map(it => desk.hala.new_call(it)), lags)
    expect replies.count(it => it.contains("changed since you saw it")) == 1
    expect desk.dossier("state").rulings.map(it => it.wording)
      == [if is_accepted(replies[0]) { "دولة" } else { "ولاية" }]
  })
}

test "a confirmation that races a new ruling never counts for it" (lags: [Lag; 3]) {
  play(() => {
    desk = Cast()
    desk.ask(desk.rami, "state", "ولاية")
    desk.ask(desk.nour, "state", "دولة")
    desk.rule("state", "ولاية")
    racers = [
      desk.hala.new_call(desk.ruling("state", "دولة")),
      desk.rami.new_call(desk.confirming(desk.rami, "state")),
      desk.nour.new_call(desk.confirming(desk.nour, "state")),
    ]

    replies = race(racers, lags)
    expect is_accepted(replies[0])
    expect replies[1..].all(it => is_accepted(it) or it.contains("The ruling has changed"))
    expect desk.statuses("state") == [:returned, :returned]
  })
}

test "two translators who raise a term at once get one term" (lags: [Lag; 2]) {
  play(() => {
    desk = Cast()
    racers = [
      desk.rami.new_call(desk.asking("state", "دولة")),
      desk.nour.new_call(desk.asking("State", "ولاية")),
    ]

    expect race(racers, lags).all(is_accepted) and desk.names().size == 1
    expect desk.statuses(Text(desk.names()[0])) == [:waiting, :waiting]
  })
}

test "a ruling never answers a query that races it" (lags: [Lag; 2]) {
  play(() => {
    desk = Cast()
    desk.ask(desk.rami, "state", "دولة")
    racers = [
      desk.hala.new_call(desk.ruling("state", "دولة")),
      desk.nour.new_call(desk.asking("state", "حالة")),
    ]

    replies = race(racers, lags)
    if is_accepted(replies[0]) {
      expect desk.statuses("state") == [:ruled, :waiting]
    } else {
      expect replies[0].contains("changed since you saw it")
      expect desk.statuses("state") == [:waiting, :waiting]
    }
  })
}

test "a query is withdrawn or answered, and never both" (lags: [Lag; 2], is_upheld: Bool) {
  play(() => {
    desk = Cast()
    desk.rule("state", "دولة")
    desk.ask(desk.rami, "state", "ولاية")
    seen = desk.seen(desk.rami, "state")
    answering = if is_upheld {
      desk.upholding(desk.rami, "state")
    } else {
      desk.ruling("state", "ولاية")
    }

    withdrawing = Server.queries.withdraw(desk.book, seen.value.query_id)

    replies = race([desk.hala.new_call(answering), desk.rami.new_call(withdrawing)], lags)
    if is_accepted(replies[0]) {
      expect replies[1].contains("answered already") and desk.statuses("state") == [:ruled]
    } else {
      expect replies[0].contains(if is_upheld { "withdrawn" } else { "changed since you saw it" })
      expect is_accepted(replies[1]) and desk.statuses("state").is_empty()
    }
  })
}

test "a query isn't lost if its term is being removed" (lags: [Lag; 2]) {
  play(() => {
    desk = Cast()
    removing = Server.glossary.remove(desk.book, desk.add_term("state"), Seen.of("state"))
    replies =
      race([desk.hala.new_call(removing), desk.rami.new_call(desk.asking("state", "دولة"))], lags)
    expect is_accepted(replies[0]) or replies[0].contains("Someone has asked")
    expect is_accepted(replies[1]) and desk.statuses("state") == [:waiting]
  })
}

test "a respelling neither takes a confirmation nor answers a query that races it" (
  lags: [Lag; 3],
) {
  play(() => {
    desk = Cast()
    desk.ask(desk.rami, "stat", "دولة")
    desk.rule("stat", "دولة")
    racers = [
      desk.hala.new_call(desk.respelling("stat", "state")),
      desk.rami.new_call(desk.confirming(desk.rami, "stat")),
      desk.nour.new_call(desk.asking("stat", "ولاية")),
    ]

    replies = race(racers, lags)
    expect is_accepted(replies[0]) and is_accepted(replies[2])
    expect is_accepted(replies[1]) or replies[1].contains("The ruling has changed")

    // A query that comes second raises the old name afresh.
    expect desk.names() == ["state"] or desk.names() == ["state", "stat"]
    expect desk.names().flat_map(it => desk.statuses(Text(it))) == [:returned, :waiting]
  })
}

test "if both terms of a pair are respelled at once, the later is refused" (lags: [Lag; 2]) {
  play(() => {
    desk = Cast()
    desk.rule("science", "عِلْم")
    desk.rule("flag", "عَلَم", allowed: ["science"])
    respellings = [
      desk.respelling("science", "knowledge", allowed: ["flag"]),
      desk.respelling("flag", "banner", allowed: ["science"]),
    ]

    replies = race(respellings.map(it => desk.hala.new_call(it)), lags)
    expect replies.count(it => it.contains("Allow the pair")) == 1
    expect desk.names().join(", ")
      == if is_accepted(replies[0]) { "knowledge, flag" } else { "science, banner" }
  })
}

test "of two rulings that reach for one word in their extra forms, just one is given" (
  lags: [Lag; 2],
) {
  play(() => {
    desk = Cast()
    rulings = [
      desk.ruling("power", "قوة", extra: ["سُلْطة"]),
      desk.ruling("authority", "نفوذ", extra: ["سلطة"]),
    ]
    replies = race(rulings.map(it => desk.hala.new_call(it)), lags)
    expect replies.count(it => it.contains("already has this word")) == 1
    expect desk.rami.send(Server.glossary.list(desk.book)).map(it => it.extra_forms.size == 1)
      == replies.map(is_accepted)
  })
}

test "an acceptance that races a change of forms never counts for the new ones" (lags: [Lag; 2]) {
  play(() => {
    desk = Cast()
    desk.rule("state", "دولة")
    desk.rule("polity", "الدولة")
    racers = [desk.accepting(), desk.ruling("polity", "الدولة", extra: ["كيان"])]
    replies = race(racers.map(it => desk.hala.new_call(it)), lags)
    expect is_accepted(replies[0]) or replies[0].contains("changed since you saw it")
    expect is_accepted(replies[1]) and desk.near_pairs().size == 1
  })
}

test "of two restorings and a ruling on one term at once, just one is saved" (lags: [Lag; 3]) {
  play(() => {
    desk = Cast()
    wordings: List<Wording> = ["علم", "بيرق", "لواء"]
    for wording in wordings[..2] { desk.rule("flag", wording) }
    desk.rule("flag", "راية")
    racers = [desk.restoring("flag", 1), desk.restoring("flag", 2), desk.ruling("flag", "لواء")]
    replies = race(racers.map(it => desk.hala.new_call(it)), lags)
    expect replies.count(it => it.contains("changed since you saw it")) == 2

    rulings = desk.dossier("flag").rulings
    expect rulings.size == 4
    expect wordings.map(it => it == rulings[0].wording) == replies.map(is_accepted)
  })
}

test "a restoring answers no query that races it, and shares no word that's being taken" (
  lags: [Lag; 3],
) {
  play(() => {
    desk = Cast()
    desk.rule("flag", "عَلَم")
    desk.rule("flag", "راية")
    racers = [
      desk.hala.new_call(desk.restoring("flag", 1)),
      desk.hala.new_call(desk.ruling("science", "عِلْم")),
      desk.rami.new_call(desk.asking("flag", "لواء")),
    ]

    replies = race(racers, lags)
    expect replies.count(it => it.contains("already has this word")) == 1
    expect desk.rami.send(Server.glossary.list(desk.book)).map(it => it.words == "علم")
      == replies[..2].map(is_accepted)
    expect is_accepted(replies[2]) and desk.statuses("flag") == [:waiting]
  })
}
