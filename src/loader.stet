// Reads a script, and the modules that it imports from the user's own folders.
import io
import ./syntax { Import, Module, Parser }
import ./tracer { Source }

// A place to look for modules. `prefix` goes before the names of its files in the report.
pub data Folder { path: Path, prefix: Text }

pub data NotPython { file: Text, line: Size, message: Text }

pub data ChangesPath { file: Text, line: Size }

pub type Loader {
  folders: List<Folder>,
  has_paths: Bool,
  pub readonly sources: List<Source> = [],
  tried: Set<Text> = Set(),
}

// `has_paths` says that the user has named some folders, which are taken to be all that the code
// adds to sys.path.
pub fn load(script: Path, file: Str, take folders: List<Folder>, has_paths: Bool) -> Loader {
  var loader = Loader { folders, has_paths }
  loader.add(file, "__main__", package_of(file), io.read(script))
  loader
}

// Looks for modules that no import statement names. Returns whether any is the user's.
pub fn Loader.load_more(edit self, names: [Text]) -> Bool {
  known = @sources.size
  for name in names {
    // The name may be any string, and Python finds no module for one that's a path.
    if name.split('.').all(part => not part.is_empty() and not part.has('/')) { @find(name) }
  }

  @sources.size > known
}

// The package that `python -m` would take a script to be in, for its relative imports.
fn package_of(file: Str) -> Text {
  (folder, some(_)) = file.trim_prefix("./").cut_last('/') else return ""
  if file.starts_with("/") or folder.has('.') { "" } else { folder.replace("/", ".") }
}

test package_of {
  "train.py"       => ""
  "./a/b/train.py" => "a.b"
  "../a/train.py"  => ""
  "/a/train.py"    => ""
}

fn Loader.add(edit self, file: Str, name: Str, package: Str, contents: [u8]) {
  Module { codes, imports, path_change, exports } = Parser.parse(contents) catch e {
    fail NotPython { file, line: e.line, message: e.message }
  }

  if not @has_paths and path_change is some(line) { fail ChangesPath { file, line } }
  @sources.push(Source { file, name, package, codes: codes.map(code => Frozen.of(code)), exports })
  for wanted in imports {
    module = wanted.absolute_name(package) else continue
    @find(module)
    if wanted.takes is :member(member) { @find(syntax.dotted(module, member)) }
  }
}

fn Loader.find(edit self, name: Str) {
  if name.is_empty() or not @tried.add(name) { return }
  (parent, _) = if name.has('.') { name.cut_last('.') } else { ("", none) }
  @find(parent)
  stem = name.replace(".", "/")
  for folder in copy @folders {
    for (relative, package) in [("{stem}/__init__.py", name), ("{stem}.py", parent)] {
      path = folder.path.inside(relative) else continue

      // Python follows links wherever they lead, and code is often shared that way.
      contents = io.read(path.any_links()) catch io.Error {
        reason: :missing | :not_folder | :is_folder,
        ..,
      } {
        continue
      }

      @add("{folder.prefix}{relative}", name, package, contents)
      return @add_parents(parent)
    }
  }
}

// A folder with no __init__.py is a package only if a module is found in it.
fn Loader.add_parents(edit self, name: Str) {
  if name.is_empty() or @sources.any(source => source.name == name) { return }
  @add(name, name, name, [])
  if name.cut_last('.') is (parent, some(_)) { @add_parents(parent) }
}
