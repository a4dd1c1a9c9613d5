// The command line and the exit codes. The tests of whole reports are in reports/, by subject.
import system { FakeDisk, FakeEnv, FakeLog, FakeStdout }

fn scripts() -> FakeDisk {
  var disk = FakeDisk.new()
  disk.files["fine.py"] = copy "import bisect\nbisect.bisect(sorted(load()), 1)\n".bytes
  disk.files["twice.py"] = copy "xs = sorted(load())\nxs.sort()\n".bytes
  disk.files["broken.py"] = copy "xs = []\nxs = (\n".bytes
  disk.files["empty.py"] = []
  disk
}

with Env = FakeEnv.new(),
  Fs, Disk = scripts(),
  Log = FakeLog.new(),
  Stdout, Console = FakeStdout.new()

const sorted_twice = """
  twice.py:2: needless-sort: sort does nothing to `xs`, which is already sorted by value
    twice.py:1: established here: sorted by value

  """

test "scripts with nothing wrong print nothing" {
  Env.arguments = ["fine.py", "empty.py"]
  expect main() == 0 and Stdout.out == ""
}

test "a finding is printed once, and gives exit code 1" {
  Env.arguments = ["fine.py", "twice.py", "twice.py"]
  expect main() == 1 and Stdout.out == sorted_twice
}

test "a script that can't be read gives exit code 2, and the rest are still checked" {
  (name, message) = each(
    ("broken.py", "sorted-order: broken.py:2: '(' was never closed"),
    ("missing.py", "sorted-order: missing.py: no such file or folder"),
  )

  Env.arguments = [name, "twice.py"]
  expect main() == 2 and Stdout.out == sorted_twice
  expect Log.lines == [message]
}

test "a script that's named by two paths is reported once, after a broken one" {
  Fs.files["broken.py"] = copy "waiting = []\nwaiting = (\n".bytes
  Fs.files["twice.py"] = copy "waiting = sorted(load())\nwaiting.sort()\n".bytes
  Env.arguments = ["broken.py", "twice.py", "./twice.py"]
  expect main() == 2 and Stdout.out.utf8_lossy() == sorted_twice.replace("xs", "waiting")
  expect Log.lines == ["sorted-order: broken.py:2: '(' was never closed"]
}

test "at least one script has to be named" { expect main() == 2 }

test "scripts are connected however their paths are spelled" {
  Fs.files["office/store.py"] = copy "waiting = [5, 3]\ndef admit(day): waiting.append(day)".bytes
  Fs.files["office/job.py"] = copy "import bisect, store\nstore.waiting.sort()\nstore.admit(1)\nbisect.bisect(store.waiting, 1)".bytes
  store = each("/here/office/store.py", "./office//store.py", "office/../office/store.py")
  Env.arguments = ["office/job.py", store, "/here/office/job.py"]
  expect main() == 1
  expect Stdout.out.utf8_lossy() == """
    office/job.py:4: unmet-order: bisect needs `store.waiting` sorted by value, but it's in no known order
      office/job.py:2: established here: sorted by value
      {store}:2: destroyed here: items are added

    """
}

// The exit code and the report for these paths and texts.
pub fn outcome_of_all(files: [(Str, Str)]) -> (u8, Text) {
  with Env = FakeEnv.new(),
      Fs, Disk = FakeDisk.new(),
      Log = FakeLog.new(),
      Stdout, Console = FakeStdout.new() {
    for (path, text) in files { Fs.files[path] = copy text.bytes }
    Env.arguments = files.map(((path, _)) => "{path}")
    (main(), Stdout.out.utf8_lossy())
  }
}

pub fn outcome_of(script: Str) -> (u8, Text) { outcome_of_all([("waitlist.py", script)]) }
