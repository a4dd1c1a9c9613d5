// Words the reports.
import printf
import ./history { Blame, History, Step }
import ./order { Order }
import ./names { Program }
import ./syntax { Site }
import ./terms { Need, Table }
import ./values { Value }

pub table Problem | label: Str {
  unmet           | "unmet-order"
  unknown         | "unknown-order"
  needless        | "needless-sort"
}

// `script` is the script's number.
pub data Line { script: Size, number: Int }
pub data Note { line: Line, text: Text }

pub type Finding {
  pub readonly problem: Problem,
  pub readonly headline: Note,
  pub readonly notes: List<Note>,
}

fn note(site: Site, take text: Text) -> Note {
  Note { line: Line { script: site.script, number: site.line }, text }
}

// A call that relies on an order, or sorts. `list` is how the script names the list, if it does.
pub data Use { site: Site, function: Text, list: Text?, need: Need }

fn Use.subject(self) -> Text {
  if @list is some(name) { "`{name}`" } else { "its list" }
}

// For a list whose order doesn't meet the need.
pub fn unmet(use: Use, order: Order, blame: Blame, table: Table) -> Finding {
  var notes = established(blame.established, table)
  if blame.destroyed is some(step) {
    notes.push(note(step.site, "destroyed here: {step.event.words}"))
  }

  if blame.latest is some(step) {
    how = if step.event is :either_way { "{step.event.words}" } else { table.describe(step.order) }
    notes.push(note(step.site, "ordered here: {how}"))
  }

  if blame.start is some(step) {
    notes.push(note(step.site, "never sorted: {step.event.words}"))
  }

  has = table.describe(order)
  message = "{use.function} needs {use.subject()} {table.describe_need(use.need)}, but it's {has}"
  is_unknown = blame.start?.event == :arrived and blame.established.is_empty()
  problem: Problem = if is_unknown { :unknown } else { :unmet }
  Finding { problem, headline: note(use.site, message), notes }
}

pub fn Finding.called_from(self, site: Site) -> Finding {
  Finding { ..self, notes: @notes + [note(site, "reached from this call")] }
}

// `site` is the `def` of the method or the function that spoils a kept order.
pub fn Finding.left_by(self, site: Site, title: Str) -> Finding {
  Finding { ..self, notes: @notes + [note(site, "left so by `{title}`")] }
}

// For a sort of a list that already meets the need.
pub fn needless(use: Use, list: Value, history: History, table: Table) -> Finding {
  steps = history.established(list.step, order => table.meets(order, use.need))
  action = if use.function == "sorted" { "only copies" } else { "does nothing to" }
  message =
    "{use.function} {action} {use.subject()}, which is already {table.describe_need(use.need)}"
  Finding {
    problem: :needless,
    headline: note(use.site, message),
    notes: established(steps, table),
  }
}

fn established(steps: [Step], table: Table) -> List<Note> {
  var notes = List<Note>()
  for step in steps {
    _ = notes.push_unique(note(step.site, "established here: {table.describe(step.order)}"))
  }

  notes
}

// One line for each finding, followed by its notes, in the order of the scripts and their lines.
pub fn report(findings: [Finding], program: Program) -> Text {
  var text = ""
  for finding in findings.sorted_by(
    each_one => (each_one.headline.line.script, each_one.headline.line.number)
  ) {
    text.add(printed(finding.headline, "{finding.problem.label}: ", program))
    for each_note in finding.notes { text.add("  " + printed(each_note, "", program)) }
  }

  text
}

fn printed(each_note: Note, label: Str, program: Program) -> Text {
  path = program.sources[each_note.line.script].path
  text = as_written(each_note, program)
  printf.replace_control_chars("{path}:{each_note.line.number}: {label}{text}") + "\n"
}

// A private name has its class's name put before it, which a report leaves out if its line does.
fn as_written(each_note: Note, program: Program) -> Text {
  Note { line, text } = each_note
  spelled_out = program.sources[line.script].script.spelled_out
  words = text.char_list()
    .chunks_by(char => is_in_name(char))
    .map(chars => chars.map(char => "{char}").join(""))
  words
    .map(word => if spelled_out.has((line.number, word)) { word } else { program.as_written(word) })
    .join("")
}

fn is_in_name(char: Char) -> Bool {
  char is 'a'..='z' | 'A'..='Z' | '0'..='9' | '_' or Int(char) > 127
}
