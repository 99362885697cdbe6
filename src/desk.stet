// A member's desk, on which the queries that concern them are sorted into trays.
import server/backend { User }
import ./access { Member }
import ./cards { Card }
import ./near_pairs { NearPair }
import ./query { Query }
import ./state { State }

// `to_confirm` has the member's own queries. An editor may have some, from when they translated.
// `near_pairs` has no queries, and is the editor's alone.
pub type Tray = waiting | to_confirm | with_translators | confirmed | near_pairs

pub data Counts {
  waiting: Int,
  to_confirm: Int,
  with_translators: Int,
  confirmed: Int,
  returned: Int,
  clashing: Int,
  near_pairs: Int,
}

// How many queries the member has to act on.
pub data ToDo { to_rule_on: Size, to_confirm: Size }

pub data OpenTray {
  tray: Tray,
  cards: List<Card>,
  pairs: List<NearPair>,
  page: Size,
  page_count: Size,
  counts: Counts,
}

data Filed { id: Text, asked: Query, tray: Tray }

const page_size = 20

// With no `tray`, this opens the one that has the user's main work.
export query open(user: User, db: State, book_id: Text, tray: Tray?, page: Int) -> OpenTray {
  // Only the book's editor is sent a near pair, or told how many there are.
  claim if succeeds and not access.edits(db, user, book_id) {
    result.pairs.is_empty() and result.counts.near_pairs == 0
  }

  member = if tray == :near_pairs {
    access.editor(db, user, book_id)
  } else {
    access.member(db, user, book_id)
  }

  opened = tray else main_tray(member)
  everything = filed(db, member)
  var inside = everything.filter(it => it.tray == opened)

  // Work to do is listed oldest first, so that nothing is left at the bottom.
  if opened is :confirmed { inside.reverse() }

  pairs: List<(Text, Text)> = if member.is_editor { near_pairs.listed(db, member) } else { [] }
  pairs_inside = if opened is :near_pairs { pairs[..] } else { pairs[..0] }

  // A page may have emptied since it was asked for.
  page_count = max(1, (inside.size + pairs_inside.size).ceil_div(page_size))
  shown_page = page.clamp(1, page_count)
  OpenTray {
    tray: opened,
    cards: on_page(inside, shown_page).map(it => cards.card(db, member, it.id, it.asked)),
    pairs: on_page(pairs_inside, shown_page).map(it => near_pairs.shown(db, member, it.0, it.1)),
    page: shown_page,
    page_count,
    counts: count(db, member, everything, pairs.size),
  }
}

fn on_page<T>(items: [T], page: Size) -> [T] {
  items[min((page - 1) * page_size, items.size)..min(page * page_size, items.size)]
}

pub fn count_to_do(db: State, member: Member) -> ToDo {
  everything = filed(db, member)
  ToDo {
    to_rule_on: everything.count(it => it.tray is :waiting and member.is_editor),
    to_confirm: everything.count(it => it.tray is :to_confirm),
  }
}

fn main_tray(member: Member) -> Tray {
  if member.is_editor { :waiting } else { :to_confirm }
}

fn filed(db: State, member: Member) -> List<Filed> {
  member.queries_on_desk(db)
    .filter_map(((id, asked)) => Filed { id, asked, tray: try tray_of(db, member, asked) })
}

// A query is in no tray if it would wait for ever, on a translator who has left.
pub fn tray_of(db: State, member: Member, asked: Query) -> Tray? {
  // Whatever their place on the book, an asker has an answered query to confirm until they've
  // confirmed the term's latest ruling.
  claim if asked.asker_id == member.id
      and db.terms.row((member.book_id, asked.term_id)) is some(about)
      and about.rulings.size >= asked.first_ruling {
    succeeds and (result == :to_confirm) == (asked.confirmed_ruling != about.rulings.size)
  }

  match member.status_of(db, asked) {
    :waiting => :waiting
    :ruled | :returned if member.has_asked(asked) => :to_confirm
    :ruled | :returned if member.works_with(db, asked.asker_id) => :with_translators
    :ruled | :returned => none
    :confirmed => :confirmed
  }
}

fn count(db: State, member: Member, everything: [Filed], pair_count: Size) -> Counts {
  Counts {
    waiting: everything.count(it => it.tray is :waiting),
    to_confirm: everything.count(it => it.tray is :to_confirm),
    with_translators: everything.count(it => it.tray is :with_translators),
    confirmed: everything.count(it => it.tray is :confirmed),
    returned: everything.count(
      it => it.tray is :to_confirm and member.status_of(db, it.asked) is :returned
    ),
    clashing: everything.count(
      it => it.tray is :waiting and not cards.clashes(db, member, it.asked).is_empty()
    ),
    near_pairs: pair_count,
  }
}
