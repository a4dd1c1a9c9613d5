// Says which of the named scripts an import means. NOTES.md gives the rule.

// `path` is how the command line names a script, and `real_path` is absolute and has no links.
pub data Location { path: Text, real_path: Text }

// A stem is the path that an import's dots lead to, such as /work/office/store for store.py, and
// /work/office for the `__init__.py` there.
pub type Modules {
  locations: List<Location>,
  by_stem: Map<Text, Size> = Map(),
  by_link: Map<Text, Size> = Map(),  // the stems as they're named, since a script may be a link
  by_title: Map<Text, List<Text>> = Map(),  // the real stems that end in each name of either kind
  folders: Set<Text> = Set(),  // those that have a script in them, at any depth
}

// A script's number is its place in `locations`.
pub fn Modules.new(locations: List<Location>) -> Modules {
  var modules = Modules { locations }

  // A package hides a script of the same name.
  for are_packages in [false, true] {
    for number, location in locations {
      if is_package(location.real_path) == are_packages { modules.add(number, location) }
    }
  }

  modules
}

fn Modules.add(edit self, number: Size, location: Location) {
  if stem_of(tidied(location.path)) is some(stem) {
    @by_link[stem] = number
    _ = @by_title.get_or_insert(title_of(stem), [])
  }

  stem = stem_of(location.real_path) else return
  @by_stem[stem] = number
  @by_title.get_or_insert(title_of(stem), []).push(stem)
  var folder = copy location.real_path
  while not folder.is_empty() {
    folder = folder_of(folder)
    @folders.add(folder)
  }
}

// The script that this one gets by importing `module`, which may begin with dots.
pub fn Modules.find(self, importer: Size, module: Str) -> Size? {
  title = module.cut_last('.').1 else module
  if not title.is_empty() and not @by_title.has(title) { return none }
  Location { path, real_path } = @locations[importer]
  @by_stem.get(beside(real_path, module))
    else @by_link.get(beside(path, module))
    else @by_stem[try @farther(real_path, module)]
}

// The scripts that the import runs: each package on the way to the module, and then that.
pub fn Modules.run_by(self, importer: Size, module: Str) -> List<Size> {
  var scripts = List<Size>()
  if module.starts_with(".") {
    scripts.append(@packages_at(folder_of(@locations[importer].real_path)))
  }

  for at, byte in module.bytes {
    if byte == '.'
        and at > 0
        and module.bytes[at - 1] != '.'
        and @find(importer, module[..at]) is some(package) {
      scripts.push(package)
    }
  }

  if @find(importer, module) is some(script) { scripts.push(script) }
  scripts
}

// Those of the folder and of the ones above it, from the outermost in.
fn Modules.packages_at(self, folder: Str) -> List<Size> {
  var packages = if folder.is_empty() { List<Size>() } else { @packages_at(folder_of(folder)) }
  if @package_at(folder) is some(package) { packages.push(package) }
  packages
}

// The stem of a module that isn't beside its importer. Python never starts inside a package.
fn Modules.farther(self, importer: Str, module: Str) -> Text? {
  if module.starts_with(".") { return none }
  tail = "/" + module.replace(".", "/")
  ranked = (try @by_title.get(title_of(tail))).filter_map(stem => {
    start = try stem.strip_suffix(tail)
    is_above = importer.starts_with("{start}/")
    is_in_reach = is_above or module.has('.') or @package_at(stem) is not none
    if not is_in_reach or @package_at(start) is not none { return none }
    (not is_above, if is_above { -start.size } else { 0 }, copy stem)
  })

  (try ranked.min()).2
}

fn Modules.package_at(self, stem: Str) -> Size? {
  number = try @by_stem.get(stem)
  if is_package(@locations[number].real_path) { number } else { none }
}

// The folder of a package's `__init__.py`.
pub fn Modules.folder_for(self, script: Size) -> Text? {
  path = @locations[script].real_path
  if is_package(path) { folder_of(path) } else { none }
}

pub fn Modules.at(self, stem: Str) -> Size? { @by_stem.get(stem) }

pub fn Modules.has_folder(self, stem: Str) -> Bool { @folders.has(stem) }

// The module and the name in it, as `..store` and `waiting` are in `..store.waiting`.
pub fn split(full_name: Str) -> (Str, Str)? {
  (module, some(name)) = full_name.cut_last('.') else return none
  is_only_dots = module.bytes.all(byte => byte == '.')
  (if is_only_dots { full_name[..module.size + 1] } else { module }, name)
}

// The module's stem, if it's looked for from the folder of the script at `path`.
fn beside(path: Str, module: Str) -> Text {
  dots = module.bytes.find_where(byte => byte != '.') else module.size
  tidied("{path}{"/..".repeat(max(dots, 1))}/{module[dots..].replace(".", "/")}")
}

// The same path, with no part that can be left out.
fn tidied(path: Str) -> Text {
  var parts = List<Str>()
  for part in path.split('/') {
    if part == ".." and parts.last() is some(last) and last != ".." {
      _ = parts.pop()
    } else if part is not "" | "." {
      parts.push(part)
    }
  }

  (if path.starts_with("/") { "/" } else { "" }) + parts.join("/")
}

fn is_package(path: Str) -> Bool { title_of(path) == "__init__.py" }

fn stem_of(path: Str) -> Text? {
  if is_package(path) { folder_of(path) } else { try path.strip_suffix(".py") }
}

fn title_of(path: Str) -> Str { path.cut_last('/').1 else path }

fn folder_of(path: Str) -> Text {
  if path.cut_last('/') is (folder, some(_)) { folder } else { "" }
}
