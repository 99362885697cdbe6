// Putting off a term's waiting queries, for a ruling that doesn't answer them.
import server/store
import ./query { Query }
import ./state { Key, QueryIndexes }

type Queries = store.Table<Key, Query, store.InMemory, QueryIndexes>

// Has the queries that ruling `number` would answer wait for the one after it.
pub fn put_off(edit queries: Queries, term_key: Key, number: Size) {
  claim every key: Key {
    queries.row(key) == once_put_off(old queries, key, term_key, number)
  }

  keys = queries.all_with_key(it => it.term, term_key).keys()
  for done, key in keys {
    invariant every other: Key {
      queries.row(other)
        == if keys[..done].has(other) {
          once_put_off(old queries, other, term_key, number)
        } else {
          (old queries).row(other)
        }
    }

    asked = queries.get(key) else panic("the index has just found it")
    if asked.first_ruling == number {
      queries.put(key, Query { ..asked, first_ruling: number + 1, confirmed_ruling: none })
    }
  }
}

spec fn once_put_off(queries: Queries, key: Key, term_key: Key, number: Size) -> Query? {
  asked = try queries.row(key)
  if (key.0, asked.term_id) != term_key or asked.first_ruling != number { return asked }
  Query { ..asked, first_ruling: number + 1, confirmed_ruling: none }
}
