// `from store import *` is read as if it listed the names, which are only known once store is read.
import ./modules { Location, Modules }
import ./names { Program, Source }
import ./syntax { Exports, Python, Script }

// A script that has been read once, with nothing known of any other.
pub data Draft { location: Location, bytes: List<u8>, script: Script }

pub fn resolve(take drafts: List<Draft>) -> Program {
  modules = Modules.new(drafts.map(draft => draft.location))
  var started = Set<Size>()
  for number in 0..drafts.size { read_again(edit drafts, number, modules, edit started) }
  Program.new(
    drafts.map(draft => Source { path: draft.location.path, script: draft.script }),
    modules,
  )
}

fn read_again(edit drafts: List<Draft>, number: Size, modules: Modules, edit started: Set<Size>) {
  if not started.add(number) { return }
  var stars = Map<Text, Exports>()
  for module in copy drafts[number].script.stars {
    other = modules.find(number, module) else continue
    read_again(edit drafts, other, modules, edit started)
    stars[module] = drafts[other].script.exports
  }

  if stars.is_empty() { return }

  // The names' imports can make it too deep, and then the first reading stands.
  script = Python.parse(drafts[number].bytes, number, stars) catch _ { return }
  drafts[number].script = script
}
