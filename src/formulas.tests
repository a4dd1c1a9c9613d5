import ./samples { last_expr, program_of }

fn parts_of(source: Str) -> List<Part> {
  program = program_of([("a.py", "from operator import *\n{source}")])
  names = Names { program }
  Writer { names }.apply(last_expr(program), item)
}

fn key_of(source: Str) -> Text {
  parts_of(source)
    .map(part => (if part.is_descending { "-" } else { "" }) + part.formula.shown())
    .join(", ")
}

test key_of {
  "None"                               => "value"
  "lambda a: (a.district, (-a.priority, a.home.city))" => "district, -priority, home.city"
  "attrgetter('district', 'date')"     => "district, date"
  "itemgetter(0, 'date')"              => "item[0], item['date']"
  "F = 'date'\nlambda row: row[F]"     => "item['date']"
  "def by_date(a):\n  'Oldest first.'\n  return a.date\nlambda b: (b.id, by_date(b))" => "id, date"
  "def score(a):\n  if a.sick: return 1\n  return 2\nscore" => "score(item)"
  "lambda a: RANK[a.kind] * (a.x + 1)" => "(RANK[item.kind] * (item.x + 1))"
  "lambda a: a.name[:2] if not a.x else a.name[::-1]" =>
    "(item.name[:2] if (not item.x) else item.name[::-1])"
  "lambda a: [b for b in a if b]"      => "list(x1 for x1 in item if (x1))"
  "lambda a: f'\{a.x!r:>9}!'"          => "'\{!r:>9}!'.format(item.x)"
  "lambda a: (b := a.x)"               => "lambda(item)"
  "def f(a): return f(a)\nf"           => "f(item)"
  "self.key"                           => "self.key(item)"
}

test "one key has one formula, however it's spelled" {
  (first, second) = each(
    ("attrgetter('home.city')", "lambda row: row.home.city"),
    ("itemgetter('date')", "lambda row: row[\"date\"]"),
    ("str.lower", "lambda name: name.lower()"),
    ("len", "lambda name: len(name)"),
  )

  expect parts_of(first) == parts_of(second)
}

test "keys that only look alike differ" {
  (first, second) = each(
    ("attrgetter('date')", "itemgetter('date')"),
    ("lambda a: a.x - item.x", "lambda a: item.x - a.x"),
    ("lambda a: a.x - (a.y - a.z)", "lambda a: a.x - a.y - a.z"),
    ("itemgetter(0)", "itemgetter('0')"),
  )

  expect parts_of(first) != parts_of(second)
}

test "a key that calls unknown code isn't pure" {
  expect parts_of("lambda a: len(a.name.lower())")[0].formula.is_pure
  source = each(
    "lambda a: random()",
    "lambda a: a.score()",
    "score",
    "class A:\n  def lower(self): pass\nlambda a: a.lower()",
  )

  expect not parts_of(source)[0].formula.is_pure
}

test "a key knows the fields that it reads" {
  source = each(
    "lambda a: a.get('date')",
    "def score(a):\n  x = a.date\n  return x\nscore",
    "class A:\n  @property\n  def age(self): return self.date\nlambda a: a.age",
  )

  expect parts_of(source)[0].formula.fields.has("date")
}

fn describe(read: Read) -> Text {
  start = if read.start is :variable(variable) { variable.name } else { "item" }
  path = read.path.map(link => match link {
    :attribute(name) => ".{name}"
    :key(name) => "['{name}']"
    :place(at) => "[{at}]"
    else => "[?]"
  })

  if read.depth is :size | :length { "len({start}{path.join("")})" } else { start + path.join("") }
}

fn reads_of(source: Str) -> Text {
  parts_of(source).flat_map(part => part.formula.reads()).map(describe).join(", ")
}

test reads_of {
  "None"                                      => "item"
  "lambda a: (a.home.city, len(a.members))"   => "item.home.city, len(item.members)"
  "lambda r: r[:2]"                           => "len(item), item[0], item[1]"
  "lambda r: (r[1:], r[0][:4:2])"             => "item, item[0]"
  "lambda r: r[column].lower()"               => "column, item[?]"
  "lambda r: r.get('date', last)"             => "last, item['date']"
  "lambda a: getattr(a, 'date').year"         => "item.date.year"
  "lambda a: RANK[a.kind] + (a.id in urgent)" => "item.kind, RANK[?], item.id, urgent"
  "str.lower"                                 => "item"
  "lambda a: a.score()"                       => "item"
  "score"                                     => "score, item"
}
