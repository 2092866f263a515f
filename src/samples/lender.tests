// A topic that can borrow from a file in another folder.
import /src/manuals { show, topic }

// Flattens the topic a.dita, which can borrow from lib/l.dita.
pub fn borrow(body: Str, lent: Str = "") -> Text {
  show(manuals.flatten("<topicref href='a.dita'/>", [
    ("a.dita", topic(body)),
    ("lib/l.dita", topic(lent)),
  ]))
}
