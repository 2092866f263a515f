import system { FakeDisk }
import ./trail { Context, Target, Trail }

fn circular_disk() -> FakeDisk {
  var disk = FakeDisk.new()
  disk.files["/m.ditamap"] = """
    <map><topicref id="start" conref="#a"/>
    <topicref id="a" conref="#b" toc="no"/>
    <topicref id="b" conref="#a"/></map>
    """.bytes
  disk
}

with Fs, Disk, FileInfo, FileControl = circular_disk()

// Follows references from each named element to the next, and reports any cycle.
fn walk(names: [Str], edit library: Library, edit problems: Problems) {
  ids = names.map(name => library.find("m.ditamap#{name}", none))
  var path = Trail.start
  for at in 1..ids.size {
    target = Target { element: ids[at], context: Context {} }
    step = Step { source: ids[at - 1], attribute: "conref", target }
    path = path.follow(step) catch cycle { return problems.cycle(cycle, library) }
  }
}

test "a cycle is reported once with its whole chain, wherever it's entered" {
  var library = Library("/", "/"), problems = Problems()
  walk(["start", "a", "b"], edit library, edit problems)
  expect not problems.has_error

  walk(["start", "a", "b", "a"], edit library, edit problems)
  walk(["a", "b", "a", "b"], edit library, edit problems)
  expect problems.has_error and problems.messages.size == 1
  expect problems.messages.keys()[0] == """
    m.ditamap:3: error: circular inclusion
      m.ditamap:3 <topicref id="b" conref="#a"> leads to m.ditamap:2 <topicref id="a">
      m.ditamap:2 <topicref id="a" conref="#b"> leads to m.ditamap:3 <topicref id="b">
      reached from m.ditamap:1 <topicref id="start" conref="#a">
    """
}
