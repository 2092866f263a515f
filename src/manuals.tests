// Helpers that flatten a manual on a fake disk.
import file_details
import system { FakeDisk }
import ./library { Library }
import ./resolver { Outcome }
import ./xml

// The map's content goes in /root.ditamap, and the other files are named from there. The folder
// /again is a symbolic link that leads back there. kettle.ditaval and blender.ditaval are there
// too, and each excludes the other product. Each of `links` is a name and where that leads.
pub fn flatten(
  map: Str,
  files: [(Text, Text)] = [],
  filters: [Str] = [],
  links: [(Path, Path)] = [],
) -> Outcome {
  var disk = FakeDisk.new()
  disk.files["/root.ditamap"] = "<map>{map}</map>".bytes
  for (own, other) in [("kettle", "blender"), ("blender", "kettle")] {
    prop = "<prop att='product' val='{other}' action='exclude'/>"
    disk.files["/{own}.ditaval"] = "<val>{prop}</val>".bytes
  }

  for (name, text) in files { disk.files["/{name}"] = text.bytes }
  with Fs, Disk, FileInfo, FileControl = take disk {
    file_details.make_symlink(".", "/again") catch e { panic("a new disk takes a link: {e}") }
    for (name, target) in links {
      file_details.make_symlink(target, name) catch e { panic("a new disk takes a link: {e}") }
    }

    resolver.flatten(Library("/", "/"), "root.ditamap", filters) catch e {
      Outcome { document: none, messages: [e.reason] }
    }
  }
}

pub fn topic(body: Str) -> Text { "<topic id='t'><body>{body}</body></topic>" }

// Returns the messages, and then the XML inside each element with this name, a line for each.
// Double quotes become single ones, which are easier to write in a test.
pub fn show(outcome: Outcome, name: Str = "body") -> Text {
  joined(outcome.messages + contents(outcome, name))
}

// Returns the same without the messages, or none if the manual is refused.
pub fn show_document(outcome: Outcome, name: Str = "body") -> Text? {
  if outcome.document is none { none } else { joined(contents(outcome, name)) }
}

fn joined(lines: [Text]) -> Text { lines.join("\n").replace("\"", "'") }

fn contents(outcome: Outcome, name: Str) -> List<Text> {
  var lines = List<Text>()
  if outcome.document is some(root) { collect(root, name, edit lines) }
  lines
}

pub fn without_tags(markup: Str) -> Text {
  markup.split('<').map(part => part.cut('>').1 else part).join("")
}

fn collect(element: xml.Element, name: Str, edit lines: List<Text>) {
  if element.name == name {
    written = xml.write(xml.Element { name: "_", children: element.children })
    return lines.push((written.cut_text("<_>").1 else "").trim_suffix("</_>\n"))
  }

  for child in element.children {
    match child {
      :element(inner) => collect(inner, name, edit lines)
      :markup(topic) => {
        unpacked = xml.parse("<_>{topic}</_>") catch e { panic("a topic isn't XML: {e.message}") }
        collect(unpacked, name, edit lines)
      }
      :text(_) => {}
    }
  }
}
