// What DITA's elements mean. Without DTDs, that has to come from a class attribute if one is
// written out, or else from an element's name and shape.
import ./xml

const topic_names: List<Text> = [
  "topic", "concept", "task", "reference", "troubleshooting", "glossentry", "glossgroup",
]

// Returns true if the class attribute has this token, such as map/topicref.
pub fn has_class(attributes: [xml.Attribute], token: Str) -> Bool {
  xml.value_of(attributes, "class") is some(class) and class.words().has(token)
}

// Returns true if the root element of a file is a map.
pub fn is_map(root: xml.Element) -> Bool {
  root.name.lower_ascii().ends_with("map")
    or root.name == "subjectScheme"
    or has_class(root.attributes, "map/map")
}

// Returns true if a child of a topic is itself a topic. No other such child has a title.
pub fn is_nested_topic(child: xml.Element) -> Bool {
  topic_names.has(child.name)
    or has_class(child.attributes, "topic/topic")
    or child.children.any(node => node is :element(inner) and inner.name == "title")
}
