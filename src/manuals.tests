// The helpers that tests share. They write pieces of a manual, flatten it on a fake disk, and show
// what came out.
import file_details
import system { FakeDisk }
import ./library { Library }
import ./resolver { Outcome }
import ./xml

// Each of these filters a branch for one product, and so excludes the other.
pub const for_kettle = "<ditavalref href='kettle.ditaval'/>"
pub const for_blender = "<ditavalref href='blender.ditaval'/>"

// These are the files that those name.
pub const kettle_ditaval = "<val><prop att='product' val='blender' action='exclude'/></val>"
pub const blender_ditaval = "<val><prop att='product' val='kettle' action='exclude'/></val>"

// Which products a generated element is for.
pub table ProductMark | attribute: Str {
  any_product         | ""
  both                | " product='kettle blender'"
  kettle              | " product='kettle'"
  blender             | " product='blender'"
}

pub type SimpleMark = ProductMark where it != :both

pub const use_a = "<topicref href='a.dita'/>"

// Returns a topic with the id t, and no title.
pub fn topic(body: Str) -> Text { "<topic id='t'><body>{body}</body></topic>" }

// Returns a topic with no body.
pub fn titled(title: Str, id: Str = "c", attributes: Str = "") -> Text {
  "<topic id='{id}'{attributes}><title>{title}</title></topic>"
}

// Returns a topic whose title is T, as the owner's cases write one.
pub fn whole_topic(id: Str, body: Str) -> Text {
  "<topic id='{id}'><title>T</title><body>{body}</body></topic>"
}

pub fn keyword_key(name: Str, text: Str) -> Text {
  "<keydef keys='{name}'><topicmeta><keywords><keyword>{text}</keyword></keywords></topicmeta></keydef>"
}

pub fn linktext_key(name: Str, text: Str) -> Text {
  "<keydef keys='{name}'><topicmeta><linktext>{text}</linktext></topicmeta></keydef>"
}

// The map's content goes in /root.ditamap, and the other files are named from there. The folder
// /again is a symbolic link that leads back there. kettle.ditaval and blender.ditaval are there
// too, and each excludes the other product. Each of `links` is a name and where that leads.
pub fn flatten(
  map: Str,
  files: [(Text, Text)] = [],
  filters: [Str] = [],
  links: [(Path, Path)] = [],
) -> Outcome {
  var disk = FakeDisk.new()
  disk.files["/root.ditamap"] = "<map>{map}</map>".bytes
  disk.files["/kettle.ditaval"] = kettle_ditaval.bytes
  disk.files["/blender.ditaval"] = blender_ditaval.bytes
  for (name, text) in files { disk.files["/{name}"] = text.bytes }
  with Fs, Disk, FileInfo, FileControl = take disk {
    file_details.make_symlink(".", "/again") catch e { panic("a new disk takes a link: {e}") }
    for (name, target) in links {
      file_details.make_symlink(target, name) catch e { panic("a new disk takes a link: {e}") }
    }

    resolver.flatten(Library("/", "/"), "root.ditamap", filters) catch e {
      Outcome { document: none, messages: [e.reason] }
    }
  }
}

// Returns the messages, and then the XML inside each element with this name, a line for each.
// Double quotes become single ones, which are easier to write in a test.
pub fn show(outcome: Outcome, name: Str = "body") -> Text {
  joined(outcome.messages + contents(outcome, name))
}

// Returns the same without the messages, or none if the manual is refused.
pub fn show_document(outcome: Outcome, name: Str = "body") -> Text? {
  if outcome.document is none { none } else { joined(contents(outcome, name)) }
}

fn joined(lines: [Text]) -> Text { lines.join("\n").replace("\"", "'") }

fn contents(outcome: Outcome, name: Str) -> List<Text> {
  var lines = List<Text>()
  if outcome.document is some(root) { collect(root, name, edit lines) }
  lines
}

pub fn without_tags(markup: Str) -> Text {
  markup.split('<').map(part => part.cut('>').1 else part).join("")
}

fn collect(element: xml.Element, name: Str, edit lines: List<Text>) {
  if element.name == name {
    written = xml.write(xml.Element { name: "_", children: element.children })
    return lines.push((written.cut_text("<_>").1 else "").trim_suffix("</_>\n"))
  }

  for child in element.children {
    match child {
      :element(inner) => collect(inner, name, edit lines)
      :markup(topic) => {
        unpacked = xml.parse("<_>{topic}</_>") catch e { panic("a topic isn't XML: {e.message}") }
        collect(unpacked, name, edit lines)
      }
      :text(_) => {}
    }
  }
}
