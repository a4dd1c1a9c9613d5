const members = Link.attribute("members")

fn loaded(id: Int, path: [Link] = []) -> Ref {
  Ref { root: :returned(0, Site { script: 0, line: 1, id }), path }
}

fn change_of(thing: [Ref], how: Edit) -> Change {
  var graph = Graph.new()
  Change.new(edit graph, Map(), thing, how, false)
}

// Whether an edit at `edited` in a list's first item affects a key that reads `path` in each.
fn is_affected(edited: [Link], how: Edit, path: [Link], depth: Depth = :whole) -> Bool {
  change_of([loaded(0, [:place(0)]).then(edited)], how)
    .affects([loaded(0)], Read { start: :item, path, depth })
}

test "a thing of another list only counts by the names of its fields" {
  change = change_of([loaded(1, [members])], :grown)
  expect change.affects([loaded(0)], Read { start: :item, path: [members] })
  expect not change.affects([loaded(0)], Read { start: :item })
}

test "a change to the list itself is no change to its items" {
  change = change_of([loaded(0)], :shifted)
  expect not change.affects([loaded(0)], Read { start: :item })
}

test "a whole item is affected by a change at any depth, and a field only by its own" {
  edited: List<Link> = each([], [members], [members, :place(2), :key("born")])
  expect is_affected(edited, :set(:attribute("age")), [])
  expect not is_affected(edited, :set(:attribute("age")), [:attribute("date")])
}

test "a size is affected by what adds or removes" {
  expect is_affected([members], each(Edit.grown, :shifted, :set(:key("a"))), [members], :size)
  expect not is_affected([members], :moved, [members], :size)
  expect not is_affected([members, :member], :grown, [members], :size)
}

test "assigning a place may add to a dict, but not to what's sliced" {
  expect is_affected([members], :set(:place(2026)), [members], :size)
  expect not is_affected([members], each(Edit.moved, :set(:place(0))), [members], :length)
  expect is_affected([members], each(Edit.grown, :shifted), [members], :length)
}

test "a place is affected by what may put something else there" {
  expect is_affected([], each(Edit.moved, :shifted, :set(:element), :set(:place(-2))), [:place(1)])
  expect not is_affected([], each(Edit.grown, :set(:place(0))), [:place(1)])
  expect is_affected([], :grown, [:place(each(-1, -4))])
  expect not is_affected([], :shifted, [:key("date")])
}
