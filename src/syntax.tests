fn read(source: Str) -> Script { Python.parse(source.bytes, 0, Map()) }

fn binding_of(script: Script, name: Str) -> Binding? {
  script.bindings.get(Variable { scope: script.scope, name })
}

fn last_value(script: Script) -> Form {
  :evaluate(value) = script.body[script.body.size - 1].action else panic("it isn't an expression")
  value.form
}

test "a name is bound once, many times, or from another scope" {
  script = read("a = 1\nb = 1\nb = 2\nc = 1\ndef f(a):\n  global c\n  c = a\n")
  expect binding_of(script, "a") is some(:once(_))
  expect binding_of(script, "b") == :varying
  expect binding_of(script, "c") == :remote
  expect binding_of(script, "len") is none
  expect script.bindings.get(script.functions[0].parameters[0].variable) == :parameter
}

test "a method doesn't see its class's names" {
  script = read("class C:\n  x = 1\n  def f(self): return x\n")
  :leave(:returned, some(value)) = script.functions[0].body[0].action else panic("no return")
  expect value.form == :variable(Variable { scope: script.scope, name: "x" })
}

test "an import binds its full name" {
  script = read("from bisect import insort as put\nimport a.b\nfrom itertools import *\n")
  (name, source) = each(("put", "bisect.insort"), ("a", "a"), ("groupby", "itertools.groupby"))
  expect binding_of(script, name) is some(:once(value)) and value.form == :imported(source)
}

test "a display of constants has a direction" {
  (source, run) = each(
    ("[-1, 2, 2.5]", Run.ascending),
    ("['b', 'a']", Run.descending),
    ("[1, 3, 2]", Run.mixed),
    ("[1, 'a']", Run.mixed),
    ("[a, b]", Run.mixed),
  )

  expect last_value(read(source)) is :list(_, found) and found == run
}

test "a function lists the fields that it reads and writes" {
  function = read("def f(a):\n  a.rank = a['date'] + a[0]\n").functions[0]
  expect function.fields_read == ["0", "date"] and function.fields_written == ["rank"]
}

test "what Python would refuse is refused, with its line" {
  expect read("x = 1\ny = (\n") fails BadScript { line: some(2), .. }
  expect read("\n\nreturn 1\n") fails BadScript { line: some(3), .. }
  expect Python.parse([0xff, 0], 0, Map()) fails BadScript { .. }
}

test "odd constants and encodings are read" {
  expect read(`x = "\ud800", b"\xff", 1j, ..., 0x` + "f".repeat(9000)) succeeds
  expect Python.parse(concat(["# coding: latin-1\nx = '", [0xa3], "'"]), 0, Map()) succeeds
}

test "a script isn't run" { expect read("raise SystemExit(1)\n").body.size == 1 }

test "a long sum is read, or refused as too deep" {
  expect read("x = a" + " + a".repeat(300)) succeeds
  expect read("x = a" + " + a".repeat(100_000)) fails BadScript { .. }
}

test "nesting of any depth is read or refused, and never panics" {
  (open, close) = each(("-", ""), ("", ".f()"), ("f(k=", ")"), ("a[", ":]"), ("[", "]"))
  for depth in 1..190 by 3 {
    _ = read("x = " + open.repeat(depth) + "a" + close.repeat(depth)) catch e {
      expect depth > 40 and e.message == "it's nested too deeply"
    }
  }
}

test "a comprehension is spelled out as loops, with variables of its own" {
  script = read("a = 1\n[a for a in a if a]")
  :comprehension(found) = last_value(script) else panic("it isn't a comprehension")
  :iterate(each_item) = found.loops[0].action else panic("it has no loop")
  expect each_item.target.form == :variable(Variable { scope: found.result.scope, name: "a" })
  expect each_item.source.form == :variable(Variable { scope: script.scope, name: "a" })
  expect each_item.body[0].action is :branch([arm], []) and arm.body[0].action is :collect(_, _)
  expect binding_of(script, "a") is some(:once(_))
}

test "a long chain of elifs is one branch" {
  script = read("if a: pass\n" + "elif a: pass\n".repeat(200) + "else: a\n")
  expect script.body[0].action is :branch(arms, [_]) and arms.size == 201
}

test "every kind of statement binds its names" {
  source = each(
    "for x in y: break",
    "while (x := y): continue",
    "with a as b, c as x: pass",
    "try: pass\nexcept E as x: pass\nfinally: pass",
    "try: pass\nexcept* E as x: pass",
    "match y:\n  case [1, *x] if x: pass\n  case _: pass",
    "match y:\n  case \{**x}: pass",
  )

  expect binding_of(read(source), "x") == :varying
}
