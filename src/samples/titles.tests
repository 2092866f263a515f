// A manual in which one topic links to another, and shows that one's title.
import /src/manuals { show, titled, topic, use_a }
import /src/resolver { Outcome }

pub const key_c = "<keydef keys='k' href='c.dita'/>"
pub const link_k = "<xref keyref='k'/>"
pub const by_product = titled("<ph product='kettle'>K</ph><ph product='blender'>B</ph>!")

// Flattens a map that can use a.dita, with this body, and the files c.dita and l.dita.
pub fn with_files(map: Str, body: Str, c: Str, l: Str = "", filters: [Str] = []) -> Outcome {
  manuals.flatten(map, [("a.dita", topic(body)), ("c.dita", c), ("l.dita", l)], filters)
}

// Returns the messages, and then the body of a.dita, whose key k leads to c.dita.
pub fn with_target(body: Str, c: Str, l: Str = "") -> Text {
  show(with_files(use_a + key_c, body, c, l))
}

// Returns the messages, and then the text of each copy of a.dita.
pub fn link_texts(map: Str, body: Str, c: Str, filters: [Str] = []) -> Text {
  manuals.without_tags(show(with_files(map, body, c, filters: filters)))
}
