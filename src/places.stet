// Says exactly where a response's changes are. Their lines don't always, as when one paragraph is
// moved to either of two places, so responses are only listed together if these are the same too.
import ./accounts { Account, Excerpt }
import ./changes { Change }

// A point in a passage, by the number of its words that come before.
pub data Point { passage: Size, offset: Size }

// Where the shared words before a change end, and where those after it start.
pub data Place { before: Point?, after: Point? }

// Returns the place of each addition, then of each quote, and then of each stretch of a passage
// that has a moved part. The other changes' lines have their places.
pub fn of_changes(account: Account, changes: [Change]) -> List<Place> {
  var places = changes.map(change => {
    (before, after) = change.placed_by()
    between(before, after)
  })

  shared = account.pieces.filter_map(piece => piece.copy_of)
  quotes = Set.of(changes.filter_map(change => if change is :quoted(quote) { quote } else { none }))
  for i, excerpt in shared {
    if quotes.has(excerpt) { places.push(between(shared.get(i - 1), shared.get(i + 1))) }
  }

  moved =
    Set.of(changes.filter_map(change => if change is :moved(part) { part.passage } else { none }))
  var latest = Map<Size, Excerpt>()
  for excerpt in shared {
    if not moved.has(excerpt.passage) { continue }
    previous = latest.put(excerpt.passage, excerpt)
    if previous?.span.end != excerpt.span.start { places.push(between(previous, excerpt)) }
  }

  places
}

fn between(before: Excerpt?, after: Excerpt?) -> Place {
  Place {
    before: before.map(words => Point { passage: words.passage, offset: words.span.end }),
    after: after.map(words => Point { passage: words.passage, offset: words.span.start }),
  }
}
