import ./samples { last_expr, program_of }

fn meaning_in(files: [(Str, Str)]) -> Meaning {
  program = program_of(files)
  Names { program }.meaning(last_expr(program))
}

fn meaning_of(source: Str) -> Meaning { meaning_in([("a.py", source)]) }

test meaning_of {
  "sorted"                                        => :library("sorted")
  "import bisect as b\nb.insort"                  => :library("bisect.insort")
  "from bisect import insort\nput = insort\nput"  => :library("bisect.insort")
  "import operator\nF = 'date'\noperator.attrgetter(F, 'id')" => :attribute_getter(["date", "id"])
  "import operator\noperator.attrgetter(field)"   => :unknown
  "sorted = f()\nsorted"                          => :unknown
  "k = len\nk = abs\nk"                           => :unknown
  "a = b\nb = a\na"                               => :unknown
  "@cache\ndef f(): pass\nf"                      => :decorated(Site { script: 0, line: 2, id: 1 })
  "from config import *\nif c: DOWN = True\nDOWN" => :unknown
}

test "a script can import from one beside it" {
  source = each(
    "from keys import by_date\nby_date",
    "import keys\nkeys.by_date",
    "from . import keys\nkeys.by_date",
    "import more.keys\nmore.keys.by_date",
  )

  keys = "def by_date(a): return a.date"
  files = [("./jobs/a.py", source), ("jobs/keys.py", keys), ("jobs/more/keys.py", keys)]
  expect meaning_in(files) is :function(_)
  expect meaning_in([("a.py", source), ("jobs/keys.py", keys)]) is :library(_)
}

test "scripts that import a name from each other don't hang" {
  expect meaning_in([("a.py", "from b import x\nx"), ("b.py", "from a import x")]) == :unknown
}

test "a constant that another script assigns isn't one" {
  settings = ("settings.py", "DOWN = False")
  expect meaning_in([("a.py", "import settings\nsettings.DOWN"), settings]) is :constant(_)
  patched = "import settings\nsettings.DOWN = True\nsettings.DOWN"
  expect meaning_in([("a.py", patched), settings]) == :unknown
}

// The line of the method that the last class gets for `f`, looking after class number `start`.
fn line_of_f(source: Str, start: Int? = none) -> Int? {
  program = program_of([("a.py", source)])
  classes = program.classes.keys()
  :method(site) = program.member(classes[classes.size - 1], "f", start.map(at => classes[at - 1]))
    else return none
  site.line
}

const diamond = """
  class A:    f = 1
  class B(A): pass
  class C(A):
    def f(self): pass
  class D(B, C): pass
  """

test "a method is looked up as Python does it" {
  expect line_of_f(diamond) == 4
  expect line_of_f(diamond, start: 2) == 4
  expect line_of_f(diamond, start: 3) is none
}

test "a method isn't known if something else may take its place" {
  base = "class A:\n  def f(self): pass\n"
  expect line_of_f(base + "class B(A, Unseen): pass\n") == 2
  rest = each(
    "class B(Unseen, A): pass\n",
    "class B(A):\n  def __init__(self): self.f = print\n",
    "A.f = print\n",
  )

  expect line_of_f(base + rest) is none
}

test "classes that are each other's bases still have a lineage" {
  expect line_of_f("class A(B): pass\nclass B(A):\n  def f(self): pass\n") == 3
}
