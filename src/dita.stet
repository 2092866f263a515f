// What DITA's elements mean. Without DTDs, that has to come from a class attribute if one is
// written out, or else from an element's name and shape.
import ./uri
import ./xml

// An attribute with this value takes the value from the element that's borrowed.
pub const use_conref_target = "-dita-use-conref-target"

const topic_names: List<Text> = [
  "topic", "concept", "task", "reference", "troubleshooting", "glossentry", "glossgroup",
]

// Returns true if the class attribute has this token, such as map/topicref.
pub fn has_class(attributes: [xml.Attribute], token: Str) -> Bool {
  xml.value_of(attributes, "class") is some(class) and class.words().has(token)
}

// Returns true if the root element of a file is a map.
pub fn is_map(root: xml.Element) -> Bool {
  if has_class(root.attributes, "topic/topic") { return false }
  root.name.lower_ascii().ends_with("map")
    or root.name == "subjectScheme"
    or has_class(root.attributes, "map/map")
}

// Returns true if a child of a topic is itself a topic. No other such child has a title.
pub fn is_nested_topic(child: xml.Element) -> Bool {
  topic_names.has(child.name)
    or has_class(child.attributes, "topic/topic")
    or child.children.any(node => node is :element(inner) and inner.name == "title")
}

// Returns true if a child of a topic is its title.
pub fn is_title(name: Str, attributes: [xml.Attribute]) -> Bool {
  name is "title" | "glossterm" or has_class(attributes, "topic/title")
}

const metadata_names: List<Text> = [
  "title", "booktitle", "topicmeta", "bookmeta", "data", "data-about", "navref",
]

// Returns true if an element of a map holds text, and so isn't part of its structure.
pub fn is_metadata(name: Str, attributes: [xml.Attribute]) -> Bool {
  metadata_names.has(name)
    or ["map/topicmeta", "topic/title", "topic/data"].any(token => has_class(attributes, token))
}

pub fn is_ditavalref(name: Str, attributes: [xml.Attribute]) -> Bool {
  name == "ditavalref" or has_class(attributes, "ditavalref-d/ditavalref")
}

pub fn is_keyscope_affix(name: Str, attributes: [xml.Attribute]) -> Bool {
  ["dvrKeyscopePrefix", "dvrKeyscopeSuffix"].any(
    affix => name == affix or has_class(attributes, "ditavalref-d/{affix}")
  )
}

// The attributes that an element of a map passes down to those inside it.
pub data Cascade {
  scope: Text? = none,
  format: Text? = none,
  is_resource_only: Bool = false,
  is_in_reltable: Bool = false,
  is_pointer: Bool = false,  // Its href names an anchor or a filter. This isn't passed down.
}

// Returns what holds for an element that stands where this cascade does.
pub fn Cascade.enter(self, name: Str, attributes: [xml.Attribute]) -> Cascade {
  is_mapref = name == "mapref" or has_class(attributes, "mapgroup-d/mapref")
  inherited_format: Text? = if is_mapref {
    "ditamap"
  } else if @format == "ditamap" {
    none
  } else {
    @format
  }

  is_resource_only = match xml.value_of(attributes, "processing-role") {
    some(role) => role == "resource-only"
    none => @is_resource_only
      or name is "keydef" | "subjectScheme"
      or has_class(attributes, "mapgroup-d/keydef")
  }

  Cascade {
    scope: xml.value_of(attributes, "scope") else @scope,
    format: xml.value_of(attributes, "format") else inherited_format,
    is_resource_only,
    is_in_reltable: @is_in_reltable or name == "reltable" or has_class(attributes, "map/reltable"),
    is_pointer: name == "anchorref"
      or has_class(attributes, "mapgroup-d/anchorref")
      or is_ditavalref(name, attributes),
  }
}

// What an href in a map brings into the manual.
pub type Role = submap | topic | link_only

pub fn Cascade.role(self, href: Str) -> Role {
  if @is_in_reltable or @is_pointer { return :link_only }
  if @local_format(href) == "ditamap" { return :submap }
  if @is_topic(href) and not @is_resource_only { :topic } else { :link_only }
}

pub fn Cascade.is_topic(self, href: Str) -> Bool { @local_format(href) == "dita" }

// Returns this without the attributes that could keep local DITA out of the manual by accident.
pub fn Cascade.unhindered(self) -> Cascade {
  Cascade { ..self, format: none, scope: if @scope == "external" { none } else { @scope } }
}

// An inherited attribute that keeps a file out of the manual, and the value that would let it in.
pub data Hindrance { name: Text, inherited: Text, needed: Text }

pub fn Hindrance.is_in(self, cascade: Cascade) -> Bool {
  @inherited == (if @name == "scope" { cascade.scope } else { cascade.format })
}

// Returns what keeps out a local .dita or .ditamap file, if it's published where `unhindered`
// holds.
pub fn Cascade.hindrances(self, href: Str, unhindered: Cascade) -> List<Hindrance> {
  if uri.is_remote(href) or uri.extension(href) is not some("dita" | "ditamap") { return [] }
  if @is_resource_only or unhindered.role(href) == :link_only { return [] }

  var found = List<Hindrance>()
  if @format is some(inherited)
      and unhindered.local_format(href) is some(needed)
      and Cascade { ..unhindered, format: inherited }.local_format(href) != needed {
    found.push(Hindrance { name: "format", inherited, needed })
  }

  if @scope == "external" {
    found.push(Hindrance { name: "scope", inherited: "external", needed: "local" })
  }

  found
}

// Returns true if an href is peer or external. Only a web address is that without being told.
pub fn Cascade.is_elsewhere(self, href: Str) -> Bool {
  @scope is some("external" | "peer") or (uri.is_web(href) and @scope != "local")
}

// Returns the id that an href gives for a topic, in this manual or another.
pub fn Cascade.topic_id(self, href: Str) -> Text? {
  if @format_of(href) != "dita" { return none }
  id = (try href.cut('#').1).cut('/').0
  if id is "" | "." { none } else { id }
}

fn Cascade.local_format(self, href: Str) -> Text? {
  if @is_elsewhere(href) { none } else { @format_of(href) }
}

fn Cascade.format_of(self, href: Str) -> Text? {
  if @format is some(format) and not format.is_blank() { return format.trim().lower_ascii() }
  extension = uri.extension(href) else return if uri.is_remote(href) { none } else { "dita" }
  if extension == "xml" { "dita" } else { extension }
}

// What an element that's directly in keywords counts as, whatever its name.
pub type KeywordKind = keyword | term | indexterm

pub fn keyword_kind(name: Str, attributes: [xml.Attribute]) -> KeywordKind {
  if name == "indexterm" or has_class(attributes, "topic/indexterm") { return :indexterm }
  is_term = name is "term" | "abbreviated-form" or has_class(attributes, "topic/term")
  if is_term { :term } else { :keyword }
}

// An element that can hold a key's text, and the path from the definition to its parent. It's known
// by its kind if it has one here, and otherwise by its name.
pub table TextHolder | parent_path: Str     | keyword_kind: KeywordKind? {
  keyword            | "topicmeta/keywords" | :keyword
  term               | "topicmeta/keywords" | :term
  linktext           | "topicmeta"          | none
  navtitle           | "topicmeta"          | none
}

// How an empty element with a keyref takes its text from the key. The best of the `holders` comes
// first. `wrapper` is the child element that the text has to be put in.
pub table KeyTextUsage | holders: [TextHolder]                   | wrapper: Str? {
  phrase               | [:keyword, :term, :linktext, :navtitle] | none
  xref                 | [:linktext, :keyword, :term, :navtitle] | none
  link                 | [:linktext, :keyword, :term, :navtitle] | "linktext"
  image                | [:linktext, :keyword, :term]            | "alt"
  no_text              | []                                      | none
}

pub fn KeyTextUsage.takes_title(self) -> Bool { self is :phrase | :xref | :link }

pub fn KeyTextUsage.wrap(self, take text: List<xml.Node>) -> List<xml.Node> {
  name = @wrapper else return text
  [:element(xml.Element { name, children: text })]
}

pub fn key_text_usage(element_name: Str) -> KeyTextUsage {
  match element_name {
    "xref" => :xref
    "link" => :link
    "image" | "hazardsymbol" | "glossSymbol" => :image
    "abbreviated-form" | "coderef" | "longdescref" | "longquoteref" => :no_text
    "mathmlref" | "navref" | "param" | "svgref" => :no_text
    else => :phrase
  }
}
