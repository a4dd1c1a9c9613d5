fn modules_at(paths: [Str]) -> Modules {
  Modules.new(paths.map(path => Location { path, real_path: "/work/{path}" }))
}

// The script that the first one gets.
fn found(module: Str, paths: List<Text>) -> Text? {
  paths[try modules_at(paths.map(path => path[..])).find(0, module)]
}

test "the nearest script of the name is the one" {
  expect found("store", ["a/b/job.py", "store.py", "a/b/store.py", "a/store.py"]) == "a/b/store.py"
  expect found("store", ["a/b/job.py", "store.py", "a/store.py", "c/store.py"]) == "a/store.py"
  expect found("store", ["job.py", "store/__init__.py", "store.py"]) == "store/__init__.py"
}

test "a package may be anywhere, but not inside another" {
  expect found("o.store", ["t/job.py", "b/o/store.py", "a/o/store.py"]) == "a/o/store.py"
  expect found("o", ["t/job.py", "a/o/__init__.py"]) == "a/o/__init__.py"
  expect found("store", ["t/job.py", "a/store.py"]) is none
  expect found("random", ["o/jobs/job.py", "o/random.py", "o/__init__.py"]) is none
}

test "dots only lead up from the importer" {
  expect found("..", ["o/jobs/job.py", "o/__init__.py"]) == "o/__init__.py"
  expect found(".store", ["o/jobs/job.py", "o/store.py"]) is none
  expect found("......store", ["job.py", "store.py"]) is none
}

test "a script that's a link is found by its own name" {
  job = Location { path: "./job.py", real_path: "/work/job.py" }
  store = Location { path: "store.py", real_path: "/shared/store2.py" }
  expect Modules.new([job, store]).find(0, "store") == 1
}
