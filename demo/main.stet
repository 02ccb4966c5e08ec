// Condenses the trace on standard input, as in `demo java com.acme. < crash.txt`.

import condenser { Format }
import io

fn format_named(name: Str) -> Format? {
  match name {
    "java" => condenser.java
    "python" => condenser.python
    "node" => condenser.node
    "go" => condenser.go
    else => none
  }
}

fn main() -> u8 {
  args = Env.args().map(arg => "{arg}")
  format = format_named(args.first() else "")
    else return io.report(2, "usage: demo java|python|node|go [OWN_PREFIX...] < TRACE")

  trace = io.read_stdin().utf8_lossy()
  condensed = condenser.condense(trace, format, args[1..].map(arg => arg[..]))
  io.write_stdout(condensed.text)
  Log.line("{condensed.frame_count} frames, signature {condensed.signature else "none"}")
  Log.line("group key {condensed.group_key else "none"}")
  0
}
