// The lists of a dict. One under a constant key has a Value of its own once it's loaded, and one
// more Value says what's true of each of the rest.
part of state

// The list under a constant key that has no piece yet.
fn State.new_entry(self, dict: Value, link: Link) -> Value? {
  makers = try dict.makers()
  rest = @values[try dict.parts.get(:rest)]
  others = rest.origins.difference(values.entry_origins(makers, :element))
  Value {
    ..rest.one(),
    origins: values.entry_origins(makers, link).union(others),
    refs: links.inside(dict.refs, [link]),
  }
}

// Returns none if the dict's lists aren't tracked.
pub fn State.entry(edit self, dict: Temp, link: Link, tag: Tag) -> Temp? {
  entry = @part(dict, :at(link)) else @hold(try @new_entry(@value(dict), link))
  if @value(entry).is_none() { return entry }
  @put_part(dict, :at(link), entry)
  @tag(entry, tag)
  if @value(entry).is_own_entry() and @part(dict, :rest) is some(rest) {
    @value(rest).apart = Set.of([tag]).union(@value(rest).apart)
  }

  entry
}

// What's true of a list under any key. Returns none if the dict's lists aren't all tracked.
pub fn State.any_entry(self, dict: Temp, site: Site, edit history: History) -> Value? {
  parts = @value(dict).parts
  var entry = @values[try parts.get(:rest)].one()
  for piece, id in parts {
    if piece is :at(_) {
      entry = @values[id].either(entry, Cause { site, event: :joined }, edit history).one()
    }
  }

  entry
}

// The list may be put under any key, in the place of what was there.
pub fn State.add_entry(edit self, dict: Temp, list: Value, site: Site, edit history: History) {
  for piece, id in copy @value(dict).parts {
    if piece is :sweep(_, _) { continue }
    old = @values[id]
    either = old.either(list, Cause { site, event: :joined }, edit history).one()

    // A list that's the dict's own is known by its key alone.
    entry = if list.is_own_entry() {
      Value { ..either, origins: old.origins, refs: old.refs }
    } else {
      either
    }

    new_id = @add(entry)
    @value(dict).parts[piece] = new_id
  }
}

// A list that's taken out may be replaced later, so the names that it has now aren't the dict's.
pub fn State.detach_entries(edit self, dict: Temp) {
  for piece, id in copy @value(dict).parts {
    if piece is not :at(_) { continue }
    new_id = @add(@values[id].one())
    @value(dict).parts[piece] = new_id
  }
}

// Whether it has just been made, and has no name yet.
pub fn State.is_nameless(self, temp: Temp) -> Bool {
  list = @value(temp)
  kin = list.kin()
  list.is_new
    and list.iterated.is_empty()
    and not @slots.any((_, id) => @values[id].origins.has_any(kin))
    and not @values.any(value => value.parts.any((_, id) => @values[id].origins.has_any(kin)))
}

// The values that stand for lists of a dict which this one may be, and that a loop may be filling.
pub fn State.entries_being_filled(edit self, temp: Temp) -> List<(Temp, Value)> {
  list = copy @value(temp)
  if not list.origins.any(origin => origin is :entry(_, _)) { return [] }
  kin = list.kin()
  var found = List<(Temp, Value)>()
  for id in 0..@values.size {
    value = copy @values[id]
    is_other = id != @temps[temp]
      and not value.tags.has_any(list.tags)
      and not value.apart.has_any(list.tags)
    is_filled = value.is_empty or value.fill is not none
    if is_other and is_filled and value.iterated.is_empty() and value.origins.has_any(kin) {
      found.push((@hold_id(id), value))
    }
  }

  found
}

pub fn State.has_dicts(self) -> Bool { @values.any(value => value.parts.has(:rest)) }
