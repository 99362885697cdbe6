import server/scenarios { anonymous }
import ./account { joined }
import ./cast { Cast }
import ./main { play }

test "the team can download the rulings, as they're spelled, and nobody else can" with scenarios {
  play(() => {
    desk = Cast()
    desk.rule("Science", "عِلْم")
    desk.rule("flag", "عَـلَم", allowed: ["Science"], guidance: "Print the vowels.")
    desk.ask(desk.rami, "state", "دولة")
    path = "/books/{desk.book}/glossary.csv"
    expect desk.rami.get(path).body.trim_prefix("\u{FEFF}").lines() == [
      "Term,Arabic,Guidance,Shares its word with,Extra forms",
      "flag,عَـلَم,Print the vowels.,Science,",
      "Science,عِلْم,,flag,",
    ]

    expect joined("dima").get(path).status() == 404
    expect anonymous().get(path).status() == 401
  })
}

test "the last column has the extra forms, one to a line" with scenarios {
  play(() => {
    desk = Cast()
    desk.rule("power", "قوة", extra: ["سُلْطة"])
    desk.rule("state", "دولة", extra: ["ولاية", "دول"])
    rows = csv.rows(desk.rami.get("/books/{desk.book}/glossary.csv").body, ',')
    expect rows[1..] == [["power", "قوة", "", "", "سُلْطة"], ["state", "دولة", "", "", "ولاية\nدول"]]
  })
}
