const members = Link.attribute("members")

fn site(id: Int) -> Site { Site { script: 0, line: 1, id } }
fn built(id: Int, path: [Link] = []) -> Ref { Ref { root: :built(0, site(id)), path } }
fn loaded(path: [Link]) -> Ref { Ref { root: :returned(0, site(0)), path } }

fn Graph.reaches(edit self, thing: Ref, holder: Ref) -> Bool {
  sources = @sources([thing])
  @routes(sources, _ => true)
    .any(route => route.root == holder.root and after(route.path, holder.path) is not none)
}

test "a thing that's reached through one list is found in another that has the same items" {
  var graph = Graph.new()
  for id in [1, 2] { graph.put([built(id)], [:element], [loaded([:member])]) }
  thing = built(1, [:place(0), members])
  expect graph.sources([thing]) == [loaded([:member, members])]
  expect graph.reaches(thing, built(2, [:member, members]))
  expect not graph.reaches(thing, built(2, [:member, :attribute("notes")]))
  expect not graph.reaches(built(1), built(2))
}

test "what's put in an item through one list is in it for the others" {
  var graph = Graph.new()
  graph.put([built(1)], [:element], [loaded([:member])])
  graph.put([built(1, [:member])], [members], [built(2)])
  expect graph.reaches(built(2), loaded([:place(3), members]))
}

test "a copy shares what's in it, place by place" {
  var graph = Graph.new()
  graph.put_copy([built(1)], [loaded([])])
  expect graph.reaches(built(1, [:place(2)]), loaded([:place(2)]))
  expect not graph.reaches(built(1, [:place(2)]), loaded([:place(0)]))
  expect not graph.reaches(built(1), loaded([]))
}

test "a loop over a dict doesn't get its values" {
  dict = Ref { root: :dict(0, site(1)) }
  var graph = Graph.new()
  graph.put([dict], [:element], [built(2)])
  expect graph.reaches(built(2), dict.then([:key("north")]))
  expect not graph.reaches(built(2), dict.then([:member]))
}

test "a thing that holds itself in many ways has few routes, and the shortest is one" {
  var graph = Graph.new()
  for n in 0..20 { graph.put([built(1)], [:attribute("{n}")], [built(1)]) }
  sources = graph.sources([built(1)])
  expect graph.routes(sources, _ => true).size <= max_paths
  expect graph.reaches(built(1), built(1, [:attribute("0")]))
}
