import test_tabs { css }
import server/scenarios
import ./account { joined }
import ./cast { Cast }
import ./main { play }
import ./people { invited }

test "an editor opens a book, which nobody else is shown" with scenarios, test_tabs {
  play(() => {
    tab = invited("hala", :editor).0.open_tab("/")
    expect tab.is_visible("No books yet")
    tab.click("New book")
    tab.type("Title", "The Long Nation")
    tab.click("Open the book")
    tab.visit("/")
    expect tab.texts(css(".book h2")) == ["The Long Nation"]
    expect invited("omar", :editor).0.send(Server.books.mine()).is_empty()
  })
}

test "a translator can't open a book" with scenarios, test_tabs {
  play(() => {
    rami = joined("rami")
    expect not rami.open_tab("/").is_visible("New book")
    opening = Server.books.open(Details { title: "Mine", author: "" })
    expect rami.send(opening) fails e and e.kind is :forbidden
  })
}

test "only the editor retitles a book" with scenarios, test_tabs {
  play(() => {
    desk = Cast()
    tab = desk.hala.open_tab("/books/{desk.book}/team")
    tab.type("Title", "Nations")
    tab.click("Save details")
    saved = desk.rami.send(Server.books.one(desk.book)).details
    expect saved == Details { title: "Nations", author: "E. M. Hart" }

    change = Edit.of(saved, Details { title: "Mine", author: "" })
    expect desk.rami.send(Server.books.retitle(desk.book, change)) fails e and e.kind is :forbidden
  })
}
