// Finds the values that other values hold, however the script names their holder.
part of checker

// The value that a path has, if it has been met. Nothing is run.
fn Checker.find(edit self, path: Expr) -> Temp? {
  @find_part(path) else @state.load(try @slot_of(path))
}

// The same, if it's one that another value holds.
fn Checker.find_part(edit self, path: Expr) -> Temp? {
  :index(owner, position) = path.form else return none
  @part_at(try @as_holder(try @find(owner)), @link_at(position))
}

fn Checker.as_holder(self, value: Temp) -> Temp? {
  if @state.value(value).shape is none { none } else { value }
}

// Works out an expression whose value isn't kept, and returns that if it holds others.
fn Checker.look_at_holder(edit self, expr: Expr) -> Temp? {
  if @look(expr) is some(value) { return @as_holder(value) }
  if not @state.has_holders() { return none }
  @as_holder(try @state.load(try @slot_of(expr)))
}

fn Checker.part_at(edit self, holder: Temp, link: Link) -> Temp? {
  part = try @state.part(holder, :at(link))
  @note_part_loaded(part)
  part
}

// Code that's given the holder may change all that it holds.
fn Checker.hand_parts(edit self, holder: Temp, site: Site) {
  for part in @state.all_parts(holder) {
    if @state.value(part).kind is :plain { continue }
    @change(Expr { site, form: :unknown }, part, Known {}, Cause { site, event: :handed })
  }
}
