// Helpers for the tests that start from Python source.
import ./names { Program, Source }
import ./syntax { Expr, Python }

// Each file is a path and its text.
pub fn program_of(files: [(Str, Str)]) -> Program {
  var sources = List<Source>()
  for number, (path, text) in files {
    sources.push(Source { path, script: Python.parse(text.bytes, number) })
  }

  Program.new(sources)
}

// The expression on the first script's last line.
pub fn last_expr(program: Program) -> Expr {
  body = program.sources[0].script.body
  :evaluate(value) = body[body.size - 1].action else panic("the last line isn't an expression")
  value
}
