import tasks
import server/scenarios
import ./cast { Cast }
import ./main { play }

test "a ruling from a screen that's out of date is refused" with scenarios {
  play(() => {
    desk = Cast()
    late = desk.ruling("state", "ولاية")
    desk.rule("state", "دولة")
    expect desk.hala.send(late) fails e and e.message.contains("changed since you saw it")
    expect desk.dossier("state").rulings.map(it => it.wording) == ["دولة"]
  })
}

test "of two rulings that reach for one word at once, just one is given" with scenarios {
  play(() => {
    desk = Cast()
    both = [desk.ruling("science", "عِلْم"), desk.ruling("flag", "عَلَم")]
    simulate(only: [], () => {
      replies = tasks.map_index(2, i => desk.hala.post_call(both[i]))
      expect replies.count(it => it.contains("already has this word")) == 1
      expect desk.rami.send(Server.glossary.list(desk.book)).count(it => it.word == "علم") == 1
    })
  })
}

test "wording is compared with every term but its own" with scenarios {
  play(() => {
    desk = Cast()
    desk.rule("science", "عِلْم")
    expect desk.rami.send(Server.terms.rivals(desk.book, "flag", "عـلم")).map(it => it.name)
      == ["science"]
    expect desk.rami.send(Server.terms.rivals(desk.book, "Science", "عـلم")).is_empty()
    expect desk.rami.send(Server.terms.rivals(desk.book, "", "")).is_empty()
    expect desk.rami.send(Server.terms.rivals(desk.book, "a".repeat(9_000), "ع".repeat(9_000)))
      .is_empty()
  })
}
