import server/scenarios
import ./cast { Cast }
import ./main { play }

test "a ruling from a screen that's out of date is refused" with scenarios {
  play(() => {
    desk = Cast()
    late = desk.ruling("state", "ولاية")
    desk.rule("state", "دولة")
    expect desk.hala.send(late) fails e and e.message.contains("changed since you saw it")
    expect desk.dossier("state").rulings.map(it => it.wording) == ["دولة"]
  })
}

test "wording is compared with every term but its own" with scenarios {
  play(() => {
    desk = Cast()
    desk.rule("science", "عِلْم")
    no_rivals = Rivals { clashes: [], near: [] }
    expect desk.rami.send(Server.terms.rivals(desk.book, "flag", ["عـلم"])).clashes
        .map(it => it.name)
      == ["science"]
    expect desk.rami.send(Server.terms.rivals(desk.book, "Science", ["عـلم"])) == no_rivals
    expect desk.rami.send(Server.terms.rivals(desk.book, "", [""])) == no_rivals
    expect desk.rami.send(Server.terms.rivals(desk.book, "a".repeat(9_000), ["ع".repeat(9_000)]))
      == no_rivals
  })
}
