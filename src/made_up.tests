import ./samples { program_of }

test "no variable of a script is made up, even one that the parser adds" {
  script = "result = [self for self in load()]\nmatch load():\n  case [first, *rest]: pass\n"
  for variable, _ in program_of([("a.py", script)]).sources[0].script.bindings {
    expect not is_made_up(variable) and shown(variable) == variable.name
  }
}

test "each made-up variable is one of its own" {
  var all: List<MadeUp> = [:own_object]
  for number in 0..2 {
    all.push(:watch(number))
    for (script, id) in [(0, 1), (0, 11), (1, 1)] {
      (scope, site) =
        (Scope { script: Size(script), id }, Site { script: Size(script), line: 1, id })
      if number == 0 { all.extend([MadeUp.result(scope), :yielded(scope)]) }
      all.extend([MadeUp.left_order(scope, number), :object(number, site)])
      for name in ["self", "rows"] {
        all.push(:delayed_argument(number, site, name))
        all.push(:bound_argument(number, site, name))
        all.push(:any_list(Keep { class: scope, name, access: values.Access.all[number] }))
      }
    }
  }

  variables = Set.of(all.map(each_one => each_one.variable()))
  expect variables.size == all.size and variables.all(variable => is_made_up(variable))
}

test "an object is shown as self, and a bound argument as it's written" {
  site = Site { script: 0, line: 1, id: 1 }
  expect shown(each(MadeUp.own_object, :object(0, site)).variable()) == "self"
  written = each("rows", "", "groups[len(seen)]")
  expect shown(MadeUp.bound_argument(0, site, written).variable()) == written
}
