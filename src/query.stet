// A translator's query about a term, as it's saved.
import ./term { Remark, Wording }

pub type Sentence = Text
  where not it.is_blank() and it.char_count() <= 2_000,
    "Quote the sentence, in up to 2,000 characters."

pub type Place = Text where it.char_count() <= 60, "Keep this to 60 characters."

pub data Question { sentence: Sentence, place: Place, proposal: Wording, comment: Remark }

pub data Query {
  term_id: Text,
  asker_id: Text,
  question: Question,
  asked_at: Moment,
  // The number of the first ruling that answers it. That's the term's next one, unless the editor
  // upholds the one in force, when they may add a `reply`.
  first_ruling: Int,
  reply: Remark = "",
  confirmed_ruling: Int? = none,
}

// A query is `returned` when the ruling that answered it has been replaced.
pub type Status = waiting | ruled | returned | confirmed

// A status is never saved, but follows from the number of the ruling in force. So a new ruling
// sends every query back without touching any, and can't miss one.
pub fn Query.status(self, ruling_number: Int) -> Status {
  claim (result is :waiting) == (@first_ruling > ruling_number)
  claim if result is not :waiting {
    (result is :confirmed) == (@confirmed_ruling == ruling_number)
  }

  if ruling_number < @first_ruling { return :waiting }
  if @confirmed_ruling == ruling_number { return :confirmed }
  if ruling_number == @first_ruling { :ruled } else { :returned }
}

// Whatever became of a query under one ruling, any later one leaves it for its asker to confirm.
// `State.invariants` holds every saved query to the two conditions.
pub proof fn a_later_ruling_is_unconfirmed(asked: Query, in_force: Size, later: Size) {
  require asked.first_ruling <= in_force + 1
  require (asked.confirmed_ruling else 0) <= in_force
  claim if later > in_force { asked.status(later) is :ruled | :returned }
}
