// When saving a typed ruling is stopped with a warning. A second press then saves.
import calls { Seen }
import ../../src/terms { Matter }

// What the editor needs no warning of.
type Known =
  // The form opened on this, or they've been warned of it.
  | all_of(Matter)
  // This ruling came before they began typing, but they may not have read its queries.
  | ruling_of(Matter)

// `begun_under` is the number of the ruling that was in force when they began typing.
pub type SaveGuard { known: Known, pub readonly begun_under: Int }

pub fn SaveGuard.new(matter: Matter) -> SaveGuard {
  SaveGuard { known: :all_of(matter), begun_under: matter.ruling_number }
}

// For a ruling that has come before the editor typed anything, which they then begin under.
pub fn SaveGuard.following(matter: Matter) -> SaveGuard {
  SaveGuard { known: :ruling_of(matter), begun_under: matter.ruling_number }
}

// This is the rule. It returns what a save says that the editor saw, given the `matter` that's on
// the screen, and `watched` from `calls.deciding_on(matter)`.
pub fn SaveGuard.seen(self, matter: Matter, watched: Seen<Matter>) -> Seen<Matter> {
  // A ruling has come since they began, so the server refuses a save under the earlier one.
  // allow(unchecked-edit): `watched` would let a restoring or a respelling from this tab pass.
  if @is_overtaken_by(matter) { return Seen.of(@known.matter()) }

  // allow(unchecked-edit): They know all that's on the screen, so only a later change stops them.
  if @known.covers(matter) { return Seen.of(matter) }

  // The queries or the name may be new to them. That stops them, unless they did it in this tab.
  watched
}

// It only changes if the warning was news, since Stet won't put typing back once a press has
// changed a var.
pub fn SaveGuard.warned_of(self, matter: Matter) -> SaveGuard {
  if @known.covers(matter) { self } else { SaveGuard { ..self, known: :all_of(matter) } }
}

pub fn SaveGuard.is_overtaken_by(self, matter: Matter) -> Bool {
  @known.matter().ruling_number < matter.ruling_number
}

fn Known.matter(self) -> Matter {
  match self {
    :all_of(matter) | :ruling_of(matter) => matter
  }
}

fn Known.covers(self, matter: Matter) -> Bool {
  match self {
    :all_of(known) => known == matter
    :ruling_of(known) => known.ruling_number == matter.ruling_number
      and known.name == matter.name
      and matter.waiting_ids.is_empty()
  }
}
