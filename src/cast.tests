// The people and the book that most scenes begin with.
import server/scenarios { TestClient }
import ./account { joined }
import ./books { Details }
import ./people { invited }
import ./team

// Hala edits the book, and Rami and Nour translate it.
pub data Cast { book: Text, hala: TestClient, rami: TestClient, nour: TestClient }

pub fn Cast.new() -> Cast {
  (hala, _) = invited("hala", :editor)
  (rami, nour) = (joined("rami"), joined("nour"))
  book = hala.send(Server.books.open(Details { title: "The Long Nation", author: "E. M. Hart" }))
  for name in ["rami", "nour"] { hala.send(Server.team.add(book, "{name}@example.com")) }
  Cast { book, hala, rami, nour }
}

pub fn Cast.take_off(self, name: Str) {
  translators = @hala.send(Server.team.list(@book))
  leaver = translators.first_where(it => it.name == name) else panic("not on the team")
  @hala.send(Server.team.remove(@book, leaver.id))
}
