fn with_class(name: Str, class: Str) -> xml.Element {
  xml.Element { name, attributes: [xml.Attribute { name: "class", value: class }] }
}

test "a class says whether a file is a map, whatever its root is called" {
  name = each("map", "bookmap", "subjectScheme", "roadmap", "topic", "guide")
  expect is_map(with_class(name, "- map/map own/{name} "))
  expect not is_map(with_class(name, "- topic/topic own/{name} "))
}

test "an element that only points at something brings nothing in, but those inside it may" {
  (name, class) = each(
    ("anchorref", ""),
    ("ditavalref", ""),
    ("own", "+ map/topicref mapgroup-d/anchorref "),
    ("own", "+ map/topicref ditavalref-d/ditavalref "),
  )
  cascade = Cascade {}.enter(name, with_class(name, class).attributes)
  expect cascade.role(each("a.ditamap#x", "a.xml", "a.dita", "a")) == :link_only
  expect cascade.enter("topicref", []).role("a.dita") == :topic
}
