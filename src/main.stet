// ditaflat [--filter FILE]... MAP
//
// Exits with 0 if the manual was printed, even with warnings, with 1 if it has errors, with 2 for a
// wrong command line, a bad FILE or a root map that can't be read, and with 3 if the output was
// lost.
import cli
import io
import ./library { Library }
import ./resolver { Outcome }
import ./uri
import ./xml

// Prints a DITA map and its topics as one XML document, with all reused content filled in.
data Options {
  filters: List<cli.File>,  // leave out what this DITAVAL file excludes
  map: cli.File,            // the root map
}

Options is cli.Cli { filters as "--filter FILE", map as "MAP" }

fn flatten_file(map: Path, filters: [cli.File]) -> Outcome {
  path = io.real_path(map)
  folder = path.cut_last('/').0
  resolver.flatten(
    Library(folder, io.real_path(".")),
    uri.address_of(path, folder),
    filters.map(file => file.text()),
  )
}

fn main() -> u8 {
  // A manual is printed only if it's whole, and the writer's files are only read.
  claim before io.write_stdout(_) {
    any flatten_file(_, _) returned outcome { outcome.document is not none }
  }

  claim never uses files except [files.read]

  options = cli.read<Options>("ditaflat") catch e { return cli.report(e) }
  outcome = flatten_file(options.map.path(), options.filters) catch e {
    io.print_error(match e {
      io.Error(failure) => "ditaflat: {failure.unquoted()}"
      library.Unresolved(failure) => "ditaflat: {failure.reason}"
    })

    return 2
  }

  for message in outcome.messages { io.print_error(message) }
  document = outcome.document else return 1
  io.write_stdout(xml.write(document)) catch e {
    return io.report(3, "ditaflat: the output is incomplete: {e}")
  }

  0
}
