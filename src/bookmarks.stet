// A search finds where an item belongs in a list. Until either of them changes, the list and the
// search's result both have a bookmark, by which an `insert` knows that they belong together.
import ./order { Key, Term }

// Stands for one list, with the items that it had when it was searched. It's named by how that
// search spelled the list, so that the branches of an `if` can each search it.
pub data Edition { context: Int, path: Term? }

// A result is the place for `item` in the order of `keys`. `sought` is what was searched for.
pub data Spot { item: Term, keys: List<Key>, sought: List<Term> }

pub fn Spot.rests_on(self, terms: [Term]) -> Bool {
  terms.has(@item) or @keys.any(key => terms.has(key.term))
}

pub data Bookmark {
  edition: Edition,
  spot: Spot? = none,    // A list's has none.
  is_sure: Bool = true,  // Otherwise it's good enough for a search, but not for a needless sort.
}

pub fn Bookmark.unsure(self) -> Bookmark { Bookmark { ..self, is_sure: false } }

// The one that's true on both of two paths.
pub fn Bookmark.common(self, other: Bookmark) -> Bookmark? {
  if @edition != other.edition or @spot != other.spot { return none }
  Bookmark { ..self, is_sure: @is_sure and other.is_sure }
}
