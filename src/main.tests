import system { FakeDisk, FakeEnv, FakeLog, FakeStdout }

fn scripts() -> FakeDisk {
  var disk = FakeDisk.new()
  disk.files["fine.py"] = copy "import bisect\nbisect.bisect(sorted(load()), 1)\n".bytes
  disk.files["twice.py"] = copy "xs = sorted(load())\nxs.sort()\n".bytes
  disk.files["broken.py"] = copy "xs = []\nxs = (\n".bytes
  disk.files["empty.py"] = []
  disk
}

with Env = FakeEnv.new(),
  Fs, Disk = scripts(),
  Log = FakeLog.new(),
  Stdout, Console = FakeStdout.new()

const sorted_twice = """
  twice.py:2: needless-sort: sort does nothing to `xs`, which is already sorted by value
    twice.py:1: established here: sorted by value

  """

test "scripts with nothing wrong print nothing" {
  Env.arguments = ["fine.py", "empty.py"]
  expect main() == 0 and Stdout.out == ""
}

test "a finding is printed once, and gives exit code 1" {
  Env.arguments = ["fine.py", "twice.py", "twice.py"]
  expect main() == 1 and Stdout.out == sorted_twice
}

test "a script that can't be read gives exit code 2, and the rest are still checked" {
  (name, message) = each(
    ("broken.py", "sorted-order: broken.py:2: '(' was never closed"),
    ("missing.py", "sorted-order: missing.py: no such file or folder"),
  )

  Env.arguments = [name, "twice.py"]
  expect main() == 2 and Stdout.out == sorted_twice
  expect Log.lines == [message]
}

test "at least one script has to be named" { expect main() == 2 }
