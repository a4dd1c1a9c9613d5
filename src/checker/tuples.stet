// The lists in a tuple each keep their own order and identity.
part of checker

// What a tuple holds is found by its place, so it only counts as put in a container once the tuple
// is.
fn Checker.tuple(edit self, items: [Expr], run: syntax.Run, site: Site) -> Temp {
  if @is_preview() or items.size > links.max_places or before_star(items).size < items.size {
    return @display(items, run, site)
  }

  values = items.map(item => @evaluate(item))
  tuple = @displayed(items.size, run, site)
  if values.all(value => @state.value(value).kind is :plain) { return tuple }
  @state.value(tuple).shape = :tuple
  @put_places(tuple, values)
  tuple
}

// Each is there as counted from either end.
fn Checker.put_places(edit self, tuple: Temp, values: [Temp]) {
  for at, value in values {
    @state.put_part(tuple, :at(:place(at)), value)
    @state.put_part(tuple, :at(:place(at - values.size)), value)
  }
}

// What an unpacking gives the name that's at this place, which is negative after a starred one.
fn Checker.unpacked(edit self, whole: Temp, at: Int, site: Site) -> Temp {
  if @part_at(whole, :place(at)) is some(part) { return part }

  @taken_from(
    links.inside(@state.value(whole).refs, [if at < 0 { :member } else { :place(at) }]),
    site,
  )
}

// Code that's given the tuple may change what it holds.
fn Checker.hand_places(edit self, tuple: Temp, site: Site) {
  if @state.value(tuple).shape is not some(:tuple) { return }
  for piece in @state.value(tuple).parts.keys() {
    if piece is :at(:place(at)) and at >= 0 and @state.part(tuple, piece) is some(part) {
      @hand_over(Expr { site, form: :unknown }, part, site)
    }
  }
}
