import ./samples { last_expr, program_of }

fn meaning_in(files: [(Str, Str)]) -> Meaning {
  program = program_of(files)
  Names { program }.meaning(last_expr(program))
}

fn meaning_of(source: Str) -> Meaning { meaning_in([("a.py", source)]) }

test meaning_of {
  "sorted"                                        => :library("sorted")
  "import bisect as b\nb.insort"                  => :library("bisect.insort")
  "from bisect import insort\nput = insort\nput"  => :library("bisect.insort")
  "import operator\nF = 'date'\noperator.attrgetter(F, 'id')" => :attribute_getter(["date", "id"])
  "import operator\noperator.attrgetter(field)"   => :unknown
  "sorted = f()\nsorted"                          => :unknown
  "k = len\nk = abs\nk"                           => :unknown
  "a = b\nb = a\na"                               => :unknown
  "@cache\ndef f(): pass\nf"                      => :decorated(Site { script: 0, line: 2, id: 1 })
  "from config import *\nif c: DOWN = True\nDOWN" => :unknown
}

test "a script can import from one beside it" {
  source = each(
    "from keys import by_date\nby_date",
    "import keys\nkeys.by_date",
    "from . import keys\nkeys.by_date",
    "import more.keys\nmore.keys.by_date",
  )

  keys = "def by_date(a): return a.date"
  files = [("./jobs/a.py", source), ("jobs/keys.py", keys), ("jobs/more/keys.py", keys)]
  expect meaning_in(files) is :function(_)
  expect meaning_in([("a.py", source), ("jobs/keys.py", keys)]) is :library(_)
}

test "scripts that import a name from each other don't hang" {
  expect meaning_in([("a.py", "from b import x\nx"), ("b.py", "from a import x")]) == :unknown
}

test "a constant that another script assigns isn't one" {
  settings = ("settings.py", "DOWN = False")
  expect meaning_in([("a.py", "import settings\nsettings.DOWN"), settings]) is :constant(_)
  patched = "import settings\nsettings.DOWN = True\nsettings.DOWN"
  expect meaning_in([("a.py", patched), settings]) == :unknown
}
