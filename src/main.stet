import cli
import io
import printf
import system
import ./loader { ChangesPath, Folder, NotPython }
import ./report { Report }
import ./trace { Trace }
import ./tracer

// Traces each random draw in a Python script back to its generator and seed, without running it.
// Exits with 0 if there are no findings, 1 if there are, and 2 if the script can't be traced.
data Options {
  script: cli.File,
  paths: List<cli.File>,      // look for imported modules here too
  effort: Size = 20_000_000,  // do this much work before cutting the trace short
  is_hash_seed_fixed: Bool,   // assume that every run has the same PYTHONHASHSEED
}

Options is cli.Cli {
  script as "SCRIPT",
  paths as "--path DIR",
  effort as "--effort N",
  is_hash_seed_fixed as "--fixed-hash-seed"
}

fn folder_prefix(file: Str) -> Text { file[..(file.find_last('/') else -1) + 1] }

// The folder that a script is in, or that it leads to if it's a link.
fn script_folder(script: cli.File) -> Folder {
  named = Folder {
    path: "{script.setting().parent_folder()}",
    prefix: folder_prefix(script.text()),
  }

  // A pipe has no real path.
  real = io.real_path(script.path()) catch io.Error { reason: :missing, .. } { return named }
  prefix = folder_prefix(real)
  path = system.any_path(prefix)
  if io.is_same_file(path, named.path) { named } else { Folder { path, prefix } }
}

data NoFolder { name: Text }

// Python looks beside the script, and `python -m` in the working folder.
fn folders(options: Options) -> List<Folder> {
  for folder in options.paths {
    if io.stat(folder.path())?.kind is not some(:folder) { fail NoFolder { name: folder.text() } }
  }

  given = options.paths.map(folder => Folder {
    path: folder.path(),
    prefix: "{folder.text().trim_suffix("/")}/",
  })

  [script_folder(options.script)] + given + [Folder { path: ".", prefix: "" }]
}

// It takes a trace to read a name that's passed to `import_module`, and another to follow that
// module.
fn traced(options: Options) -> Trace {
  has_paths = not options.paths.is_empty()
  var files = loader.load(options.script.path(), options.script.text(), folders(options), has_paths)
  loop {
    trace = tracer.follow(files.sources, options.effort, options.is_hash_seed_fixed)
    if not files.load_more(trace.wanted.keys()) { return trace }
  }
}

fn main() -> u8 {
  options = cli.read<Options>("seedtrace") catch e { return cli.report(e) }
  name = options.script.text()

  // A notebook's JSON would parse as a Python dict, with no draws in it.
  if name.lower_ascii().ends_with(".ipynb") {
    io.print_error("seedtrace: {name}: notebooks can't be read; export it as a script first")
    return 2
  }

  trace = traced(options) catch e {
    match e {
      io.Error(error) => io.print_error("seedtrace: {error}")
      NotPython(error) => io.print_error("seedtrace: {error.file}:{error.line}: {error.message}")
      NoFolder(folder) => io.print_error("seedtrace: --path {folder.name}: no such folder")
      ChangesPath(change) => io.print_error(
        "seedtrace: {change.file}:{change.line}: this changes sys.path; name the folders that it adds with --path"
      )
    }

    return 2
  }

  found = Report.of(trace)
  if options.is_hash_seed_fixed { Console.print("Assuming that PYTHONHASHSEED is fixed.\n") }
  for line in found.text(trace).lines() { Console.print(printf.replace_control_chars(line)) }
  if found.findings.is_empty() { 0 } else { 1 }
}
