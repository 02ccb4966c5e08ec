// Condenses the trace on standard input, as in `demo java com.acme. < crash.txt`.

import condenser { Format }
import io

const usage = "usage: demo java|python|node|go [OWN_PREFIX | --library-folder=NAME]... < TRACE"
const folder_option = "--library-folder="

fn format_named(name: Str) -> Format? {
  match name {
    "java" => condenser.java
    "python" => condenser.python
    "node" => condenser.node
    "go" => condenser.go
    else => none
  }
}

fn main() -> u8 {
  args = Env.args().map(arg => "{arg}")
  format = format_named(args.first() else "") else return io.report(2, usage)
  own = args[1..].map(arg => arg[..]).filter(arg => not arg.starts_with(folder_option))
  library_folders = args[1..].filter_map(arg => arg.strip_prefix(folder_option))

  trace = io.read_stdin().utf8_lossy()
  condensed = condenser.condense(trace, format, own, library_folders: library_folders)
  io.write_stdout(condensed.text)
  Log.line("{condensed.frame_count} frames, signature {condensed.signature else "none"}")
  Log.line("group key {condensed.group_key else "none"}")
  0
}
