// Helpers for the tests that start from Python source.
import ./modules { Location }
import ./names { Program }
import ./stars { Draft }
import ./syntax { Expr, Python }

// Each file is a path and its text.
pub fn program_of(files: [(Str, Str)]) -> Program {
  var drafts = List<Draft>()
  for number, (path, text) in files {
    location = Location { path, real_path: "/{path.trim_prefix("./")}" }
    script = Python.parse(text.bytes, number, Map())
    drafts.push(Draft { location, bytes: text.bytes, script })
  }

  stars.resolve(drafts)
}

// The expression on the first script's last line.
pub fn last_expr(program: Program) -> Expr {
  body = program.sources[0].script.body
  :evaluate(value) = body[body.size - 1].action else panic("the last line isn't an expression")
  value
}
