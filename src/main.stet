// ditaflat MAP
import cli
import io
import ./xml

// Prints a DITA map as XML.
data Options {
  map: cli.File,  // the root map
}

Options is cli.Cli { map as "MAP" }

fn main() -> u8 {
  options = cli.read<Options>("ditaflat") catch e { return cli.report(e) }
  bytes = io.read(options.map.path()) catch e { return io.report(2, "ditaflat: {e}") }
  root = xml.parse(bytes) catch e {
    io.print_error("{options.map.text()}:{e.line}: error: {e.message}")
    return 1
  }

  io.write_stdout(xml.write(root)) catch e {
    return io.report(3, "ditaflat: the output is incomplete: {e}")
  }

  0
}
