// sorted-order SCRIPT...
//
// Exits with 0 if there's nothing to report, with 1 if there is, and with 2 if a script can't be
// read.
import cli
import io
import system
import ./checker
import ./findings
import ./modules { Location }
import ./stars { Draft }
import ./syntax { Python }

// Reports the searches and groupings in Python scripts that rely on an order which their list
// doesn't have, and the sorts that do nothing.
data Options { scripts: Scripts }

type Scripts = List<cli.File> where it.size > 0

Options is cli.Cli { scripts as "SCRIPT" }

type Unreadable { message: Text }

// A pipe has no real path, and nor has a file that reading will find to be missing.
fn locate(file: cli.File) -> Location {
  Location { path: file.text(), real_path: io.real_path(file.path()) catch _ { file.text() } }
}

fn read_script(file: cli.File, location: Location, number: Size) -> Draft {
  bytes = io.read(file.path()) catch e { fail Unreadable { message: "{e.unquoted()}" } }
  script = Python.parse(bytes, number, Map()) catch e {
    line = if e.line is some(at) { ":{at}" } else { "" }
    fail Unreadable { message: "{file.text()}{line}: {e.message}" }
  }

  Draft { location, bytes, script }
}

fn main() -> u8 {
  options = cli.read<Options>("sorted-order") catch e { return cli.report(e) }

  // One broken script doesn't hide what's wrong with the others.
  var drafts = List<Draft>(), named = Set<Text>(), exit_code: u8 = 0
  for file in options.scripts {
    location = locate(file)
    if not named.add(location.real_path) { continue }
    draft = read_script(file, location, drafts.size) catch e {
      exit_code = io.report(2, "sorted-order: {system.unquoted_line(e.message)}")
      continue
    }

    drafts.push(draft)
  }

  program = stars.resolve(drafts)
  found = checker.check(program)
  io.write_stdout(findings.report(found, program)) catch e {
    return io.report(2, "sorted-order: the report is incomplete: {e}")
  }

  if exit_code == 0 and not found.is_empty() { 1 } else { exit_code }
}
