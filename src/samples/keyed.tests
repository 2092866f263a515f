// A manual whose keys can lead to either of two topics.
import /src/manuals { show, topic }

pub const k_one = "<keydef keys='j k' href='one.dita'/>"
pub const k_two = "<keydef keys='k' href='two.dita#t'/>"
pub const borrow_k = "<p conkeyref='k/p'/>"

// Flattens a map that can use a.dita, with this body, and one.dita and two.dita. Each of those has
// a paragraph p that gives its name, and a paragraph outer that borrows from the key inner.
pub fn with_keys(map: Str, body: Str, submap: Str = "") -> Text {
  outer = "<p id='outer'><p conkeyref='inner/p'/></p>"
  show(manuals.flatten(map, [
    ("a.dita", topic(body)),
    ("one.dita", topic("<p id='p'>one</p>{outer}")),
    ("two.dita", topic("<p id='p'>two</p>{outer}")),
    ("sub.ditamap", "<map>{submap}</map>"),
  ]))
}
