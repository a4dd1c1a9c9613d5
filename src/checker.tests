// Each paragraph of a file in testdata/ is a script of its own, whose comments say what's reported.
// `# A` names a line. `# unmet A B` expects that problem on its line, with notes on lines A and B.
// A comment can do several of those, with semicolons between them.
import ./findings { Problem }
import ./samples { program_of }

const files = embed "../testdata/"

const prelude = "from bisect import *; from itertools import *; "
  + "from operator import attrgetter, itemgetter; "
  + "date = attrgetter('date'); district = attrgetter('district'); rank = attrgetter('rank')\n"

// A line, its problem, and the lines of its notes.
type Reported = (Int, Text, List<Int>)

fn expected_in(script: Str) -> List<Reported> {
  var labels = Map<Text, Int>(), wanted = List<(Int, List<Str>)>()
  for at, line in script.lines() {
    (_, some(comment)) = line.cut_text("  # ") else continue
    for clause in comment.split(';') {
      words = clause.words().list()
      if Problem.from_name(words[0]) is none {
        labels[words[0]] = at + 1
      } else {
        wanted.push((at + 1, words))
      }
    }
  }

  wanted
    .map(((line, words)) => (line, "{words[0]}", words[1..].map(label => labels[label])))
    .sorted()
}

fn found_in(script: Str) -> List<Reported> {
  check(program_of([("a.py", script)]))
    .map(
      found => (
        found.headline.line.number,
        "{found.problem.name}",
        found.notes.map(note => note.line.number),
      )
    )
    .sorted()
}

fn check_samples(file: Str) {
  (_, bytes) = files.first_where(((name, _)) => name == file) else panic("there's no such file")
  text = bytes.utf8() else panic("it isn't UTF-8")
  var wrong = ""
  for paragraph in text.split_text("\n\n") {
    script = prelude + paragraph
    found = found_in(script)
    if found != expected_in(script) { wrong.add("{paragraph}\nfound {found}, counting from 2\n\n") }
  }

  expect wrong == ""
}

test "sorts, searches and groupings" { check_samples("sorts.py") }
test "names, fields and unseen code" { check_samples("names.py") }

test "appends, removals, reversals and slices" { check_samples("lists.py") }

test "branches and loops" { check_samples("branches.py") }

test "try and with" { check_samples("exceptions.py") }

test "filters" { check_samples("filters.py") }

test "lists of keys, and groups" { check_samples("projections.py") }

test "calls of the scripts' own functions" { check_samples("functions.py") }

test "a call is followed into another script" {
  job = "from tools import by_date, find\nxs = by_date(load())\nfind(xs)\nxs.reverse()\nfind(xs)\n"
  tools = """
    import bisect
    def by_date(xs): return sorted(xs, key=lambda a: a.date)
    def find(xs): return bisect.bisect(xs, today, key=lambda a: a.date)
    """

  program = program_of([("job.py", job), ("tools.py", tools)])
  expect findings.report(check(program), program) == """
    tools.py:3: unmet-order: bisect needs `xs` sorted by date, but it's sorted by date descending
      tools.py:2: established here: sorted by date
      job.py:4: destroyed here: it's reversed
      job.py:5: reached from this call

    """
}

test "calls that double at each level don't take exponential time" {
  var script = "def f0(xs): xs.reverse()\n"
  for level in 1..=24 {
    script.add("def f{level}(xs): f{level - 1}(xs); f{level - 1}(xs)\n")
  }

  expect found_in(script + "xs = sorted(load())\nf24(xs)\nxs.sort()\n") == []
}

test "the leading pieces of a key" { check_samples("pieces.py") }

test "changes to items, and to what's inside them" { check_samples("changes.py") }

test "one list under several names" { check_samples("aliases.py") }

test "a script's variable is the same one in a script that imports it" {
  store = """
    waiting = []
    def admit(one): waiting.append(one)
    def reset():
        global waiting
        waiting = [3, 1, 2]
    """

  job = """
    import bisect, store
    from store import waiting, admit
    waiting.sort()
    admit(new)
    bisect.bisect(waiting, new)
    store.waiting.sort()
    store.reset()
    store.waiting.sort()
    """

  program = program_of([("job.py", job), ("store.py", store)])
  expect findings.report(check(program), program) == """
    job.py:5: unmet-order: bisect needs `waiting` sorted by value, but it's in no known order
      job.py:3: established here: sorted by value
      store.py:2: destroyed here: items are added

    """
}

test "another script's variable isn't a method, whatever it's called" {
  job = "import tools\nxs = sorted(load(), key=tools.lower)\nxs.sort(key=tools.lower)\n"
  expect check(program_of([("job.py", job), ("tools.py", "lower = make()\n")])) == []
}

test "a key that reads too much to list still rests on all of it" {
  var script = "from bisect import bisect\nclass Home:\n"
  for n in 0..8 {
    parts = List.filled_by(8, other => "self.part{n}.size{other}")
    script.add("  @property\n  def size{n}(self): return {parts.join(" + ")} + BONUS[{n}]\n")
  }

  script.add("xs = sorted(load(), key=lambda a: a.size0)\n")
  change = each("xs[0].part0.part7.part3.part5.size2 = 0", "BONUS[7] = 1", "find().part6.size1 = 0")
  expect found_in("{script}{change}\nbisect(xs, 1, key=lambda a: a.size0)\n")
    == [(21, "unmet", [19, 20])]
}

test "lists in tuples" { check_samples("tuples.py") }

test "objects that the scripts are seen to make" { check_samples("objects.py") }

test "which methods are judged alone" { check_samples("callers.py") }

test "dicts of lists" { check_samples("dicts.py") }

test "a class's kept order" { check_samples("keeps.py") }

test "other code that spoils a kept order" { check_samples("spoilers.py") }

test "lists that are read from objects of unknown class" { check_samples("strangers.py") }

test "inserts at the place that a search found" { check_samples("insertions.py") }

// The lines of the reports on job.py, each followed by those of its notes.
fn lines_for(job: Str, store: Str) -> List<(Text, List<Int>)> {
  check(program_of([("job.py", "from bisect import *\n{job}"), ("store.py", store)])).map(found => {
    ("{found.problem.name}", ([found.headline] + found.notes).map(note => note.line.number))
  })
}

test "an imported list that's never in order comes from the line that imports it" {
  store = each("xs = load()", "xs = [5, 3, 9]", "xs = sorted(load())\nwhile True: serve()")
  expect lines_for("from store import xs\nbisect(xs, 1)", store) == [("unknown", [3, 2])]
}

test "an imported list that's empty is in every order, until it's sorted" {
  expect lines_for("from store import xs\ninsort(xs, 1)\nbisect(xs, 1)", "xs = []") == []
  expect lines_for("from store import xs\nxs.sort(key=abs)\nbisect(xs, 1)", "xs = []")
    == [("unmet", [4, 3])]
}

test "a function that's judged alone knows nothing of an imported order" {
  job = each(
    "from store import xs\ndef f(): bisect(xs, 1)",
    "def f():\n  import store; bisect(store.xs, 1)",
  )
  expect lines_for(job, "xs = sorted(load())") == [("unknown", [3, 3])]
}

test "a script's own report isn't repeated for its importers" {
  store = "import bisect\nxs = sorted(load())\nxs.sort()\nxs.append(1)\nbisect.bisect(xs, 1)"
  expect lines_for("import store", store) == [("unmet", [5, 2, 4]), ("needless", [3, 2])]
}
