// The bookmarks that searches leave. All the lists that have one edition are the same list, and
// each result that has it was found in that list as it is now.
part of state

pub fn State.has_bookmarks(self) -> Bool { @values.any(value => value.bookmark is not none) }

// The things that each list with a bookmark may be.
pub fn State.searched_lists(self) -> List<List<Ref>> {
  @values.filter_map(value => if value.is_searched() { value.refs } else { none })
}

// The list has been searched. Returns its bookmark, which has the `fresh` edition unless the list
// has one already.
pub fn State.mark_searched(edit self, list: Temp, fresh: Edition) -> Bookmark {
  Value { bookmark, tags, .. } = copy @value(list)
  own = bookmark?.value else Bookmark { edition: fresh }
  for id, edit value in @values {
    if bookmark is none and value.bookmark?.edition == fresh { value.bookmark = none }

    // Unseen code may have put another list in the place of a twin.
    if value.bookmark is none and (id == @temps[list] or value.tags.has_any(tags)) {
      value.bookmark = Frozen.of(if id == @temps[list] { copy own } else { own.unsure() })
    }
  }

  own
}

// The lists that `may_have_changed` no longer have the places that were found in them.
pub fn State.end_editions(edit self, may_have_changed: fn(Value) -> Bool) {
  for edit value in @values {
    if value.is_searched() and may_have_changed(value) { value.bookmark = none }
  }
}

// Items are taken out of the list, which has the other names that it would have for `change`.
pub fn State.note_removal(edit self, list: Temp) {
  if not @has_bookmarks() { return }
  target = copy @value(list)
  kin = target.kin()
  @value(list).bookmark = none
  @end_editions(value => {
    not value.apart.has_any(target.tags)
      and (value.tags.has_any(target.tags)
        or value.origins.has_any(kin)
        or (target.is_taken and value.is_stored))
  })
}

// A result is out of date if a key has changed in its list, or what was searched for has.
// `is_changed` is given a list's things, or none, and a term.
pub fn State.outdate_spots(edit self, is_changed: fn([Ref], Term) -> Bool) {
  var lists = Map<Edition, List<Ref>>()
  for value in @values {
    if value.bookmark is some(found) and found.spot is none {
      lists.get_or_insert(found.edition, []).extend(value.refs)
    }
  }

  for edit value in @values {
    found = copy value.bookmark else continue
    spot = found.spot else continue
    is_current = lists.get(found.edition) is some(list)
      and not spot.keys.any(key => is_changed(list, key.term))
      and not spot.sought.any(term => is_changed([], term))
    if not is_current { value.bookmark = none }
  }
}
