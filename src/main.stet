import cli
import io
import printf
import ./report { Report }
import ./syntax { Parser }
import ./tracer

// Traces each random draw in a Python script back to its generator and seed, without running it.
// Exits with 0 if there are no findings, 1 if there are, and 2 if the script can't be traced.
data Options { script: cli.File }

Options is cli.Cli { script as "SCRIPT" }

fn main() -> u8 {
  options = cli.read<Options>("seedtrace") catch e { return cli.report(e) }
  file = options.script.text()
  contents = io.read(options.script.path()) catch e { return io.report(2, "seedtrace: {e}") }
  module = Parser.parse(contents) catch e {
    io.print_error("seedtrace: {file}:{e.line}: {e.message}")
    return 2
  }

  trace = tracer.follow([tracer.Source { file, codes: module.codes.map(code => Frozen.of(code)) }])
  found = Report.of(trace)
  for line in found.text(trace).lines() { Console.print(printf.replace_control_chars(line)) }
  if found.findings.is_empty() { 0 } else { 1 }
}
