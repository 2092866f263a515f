// The files that have been read, each only once, and the way from an address to an element.
// All addresses here are relative to the root map's folder.
import io
import system
import ./dita
import ./ditaval { Ditaval }
import ./uri
import ./xml

part library_filters  // Reads the filters, and says which elements they exclude.
part library_pushes   // Warns of conaction.

pub type Id = index of Library.elements
type FileId = index of Library.files

pub type Kind = map | topic | other
pub type Child = element(Id) | leaf(xml.Node)

pub data Element {
  name: Text,
  kind: Kind,
  attributes: List<xml.Attribute>,  // The href has been respelled for the root map's folder.
  children: List<Child>,
  parent: Id?,
  position: Size,  // Its place among its parent's children.
  line: Int,
}

// Says why a reference can't be followed.
pub data Unresolved { reason: Text }

// A file is read once for each path. This is the same for an element in each reading of one map.
pub type Original { file: FileId, offset: Int }

type File {
  name: Text,
  address: Text,
  is_map: Bool,
  original: FileId? = none,  // If it's a map, its first reading.
  start: Int,                // How many elements were stored before its own.
}

type Stored { element: Frozen<Element>, file: FileId }
type Loaded = root(Id) | failed(Unresolved)

pub type Library {
  map_folder: Text,
  working_folder: Text,  // Messages name files from here.
  files: List<File> = [],
  elements: List<Stored> = [],
  by_path: Map<Text, Loaded> = Map(),
  maps_by_real_path: Map<(Text, Text), FileId> = Map(),  // The keys are a folder and a file.
  topics: Map<(FileId, Text), List<Id>> = Map(),
  members: Map<(Id, Text), List<Id>> = Map(),  // These are keyed by the enclosing topic or map.
  ditavals: List<Ditaval> = [],
  ditavals_by_path: Map<Text, DitavalId> = Map(),
  filter_lists: List<List<Filter>> = [],
  filter_list_ids: Map<List<Filter>, FilterListId> = Map(),
  pushes: Pushes = Pushes {},
}

// Both folders are absolute paths.
pub fn Library.new(map_folder: Str, working_folder: Str) -> Library {
  Library { map_folder, working_folder }
}

pub fn Library.element(self, id: Id) -> Frozen<Element> { @elements[id].element }

pub fn Element.attribute(self, name: Str) -> Str? {
  from self

  xml.value_of(@attributes, name)
}

// Returns the name of the attribute by which an element borrows, if it does.
pub fn Element.borrowing_attribute(self) -> Text {
  if @attribute("conkeyref") is none { "conref" } else { "conkeyref" }
}

fn Library.file(self, id: Id) -> read File { @files[@elements[id].file] }

pub fn Library.original(self, id: Id) -> Original {
  file = @file(id)
  Original { file: file.original else @elements[id].file, offset: Int(id) - file.start }
}

pub fn Library.is_in_map(self, id: Id) -> Bool { @file(id).is_map }

pub fn Library.location(self, id: Id) -> Text { "{@file(id).name}:{@element(id).line}" }

// Returns an element's location and its start tag, with only the named attribute and those that
// identify it.
pub fn Library.describe(self, id: Id, attribute: Str = "id") -> Text {
  element = @element(id)
  shown = element.attributes.filter(each => each.name is "id" | "keys" or each.name == attribute)
  "{@location(id)} <{element.name}{shown.map(each => " {each.name}=\"{each.value}\"").join("")}>"
}

// Returns an element's start tag with only this attribute.
pub fn Library.quote(self, id: Id, attribute: Str) -> Text {
  element = @element(id)
  value = element.attribute(attribute) else return "<{element.name}>"
  "<{element.name} {attribute}=\"{value}\">"
}

// Respells an address that was written on this element.
pub fn Library.rebase(self, address: Str, written_on: Id) -> Text {
  uri.rebase(address, @file(written_on).address)
}

// Each search below has two names, and only the proofs tell them apart. Use a `find` for what the
// manual needs: resolver.stet's `is_nothing_lost` lists all four, so it's proved that no manual is
// printed after one has failed. Use the `locate` that does its work for what the manual can do
// without, such as a link's title. So a `locate` must never call a `find`.
pub fn Library.find(edit self, address: Str, filters: Filters) -> Id { @locate(address, filters) }

pub fn Library.find_first_topic(self, id: Id, filters: Filters) -> Id {
  @locate_first_topic(id, filters)
}

pub fn Library.find_container(edit self, address: Str, member: Str, filters: Filters) -> Id {
  @locate_container(address, member, filters)
}

pub fn Library.find_member(self, container: Id, name: Str, filters: Filters) -> Id {
  @locate_member(container, name, filters)
}

// Returns the element that an address names, which is the root if it has no fragment. It's an
// excluded one only if the address finds nothing else.
fn Library.locate(edit self, address: Str, filters: Filters) -> Id {
  root = @load(@path_of(address))
  @pushes.note_use(@elements[root].file, filters)
  fragment = uri.fragment(address)
  if fragment.is_empty() { return @first_of_excluded_topics(root, filters) else root }
  if @element(root).kind == :map { return @locate_member(root, fragment, filters) }

  (topic_id, member_id) = fragment.cut('/')
  topic = @choose(@topics.get((@elements[root].file, topic_id)) else [], filters)
    else fail Unresolved { reason: "{@file(root).name} has no topic with the id \"{topic_id}\"" }

  name = member_id else return topic
  @locate_member(@container_for(name, topic, topic), name, filters)
}

// A <dita> element only wraps topics, and an address of its file means the first of them.
fn Library.locate_first_topic(self, id: Id, filters: Filters) -> Id {
  if @element(id).name != "dita" { return id }
  @first_kept_child(id, filters)
    else @choose(@child_ids(id), filters)
    else fail Unresolved { reason: "{@describe(id)} has no topic" }
}

// Returns the topic or the map that a key's address gives for the id after the keyref's slash.
pub fn Library.locate_container(edit self, address: Str, member: Str, filters: Filters) -> Id {
  found = @locate(address, filters)
  topic = @locate_first_topic(found, filters)
  if filters is none { return @container(topic) }
  @container_for(member, topic, @locate_first_topic(found, none))
}

// Returns the first kept element with this id in a topic or a map, leaving out nested topics.
fn Library.locate_member(self, container: Id, name: Str, filters: Filters) -> Id {
  @choose(@members.get((container, name)) else [], filters) else {
    place = "the <{@element(container).name}> at {@location(container)}"
    fail Unresolved { reason: "{place} has no element with the id \"{name}\"" }
  }
}

// Returns the topic that an address names, or its file's first. Only links ask for this.
pub fn Library.locate_topic(edit self, address: Str, filters: Filters) -> Id {
  found = @locate(address, filters)
  topic = @locate_first_topic(found, filters)
  if @element(topic).kind != :topic {
    fail Unresolved { reason: "{@describe(topic)} isn't a topic" }
  }

  topic
}

fn Library.path_of(self, address: Str) -> Text {
  if uri.is_remote(address) {
    fail Unresolved { reason: "{address} isn't a path, and no other kind of address is read" }
  }

  uri.file_path(address, @map_folder)
}

pub fn Library.child_ids(self, parent: Id) -> List<Id> {
  @element(parent).children.filter_map(child => if child is :element(id) { id } else { none })
}

// Returns an element and what follows it in its parent, up to the first element that passes a test.
pub fn Library.siblings_through(self, first: Id, is_last: fn(Id) -> Bool) -> List<Child>? {
  claim if result is some(siblings) { siblings.first() == :element(first) }

  if is_last(first) { return [:element(first)] }
  element = @element(first)
  parent = @element(try element.parent)
  later = parent.children[element.position + 1..]
  last = try later.find_where(child => child is :element(id) and is_last(id))
  [Child.element(first)] + later[..=last]
}

// Returns the innermost topic or map that an element is in, which may be the element itself.
pub fn Library.container(self, id: Id) -> Id {
  element = @element(id)
  if element.kind == :other and element.parent is some(parent) { @container(parent) } else { id }
}

// Returns the topic or the map in which to look for an id, given where an address leads with and
// without filters. An id that's only in an excluded topic is excluded, and not missing.
fn Library.container_for(self, name: Str, filtered: Id, unfiltered: Id) -> Id {
  kept = @container(filtered)
  if @has_member(kept, name, none) { return kept }
  first = @namesakes(@container(unfiltered)).first() else @container(unfiltered)
  if @has_member(first, name, none) { first } else { kept }
}

// Returns all the elements that have the same address as this one, if it has an id.
pub fn Library.namesakes(self, id: Id) -> [Id] {
  from self

  element = @element(id)
  name = element.attribute("id") else return []
  if element.kind == :topic { return @topics.get((@elements[id].file, name)) else [] }
  @members.get((@container(id), name)) else []
}

// Returns the xml:lang and the namespace declarations that an element gets from those around it.
pub fn Library.xml_context(self, id: Id) -> List<xml.Attribute> {
  parent = @element(id).parent else return []
  var found = @xml_context(parent)
  for attribute in @element(parent).attributes {
    if attribute.name == "xml:lang" or xml.declares_namespace(attribute.name) {
      found.retain(outer => outer.name != attribute.name)
      found.push(attribute)
    }
  }

  found
}

pub fn Library.has_member(self, container: Id, name: Str, filters: Filters) -> Bool {
  @members.get((container, name)) is some(ids) and ids.any(id => not @excludes(id, filters))
}

// A map may lead anywhere, as to ../shared/warnings.dita.
fn read_bytes(path: Str) -> List<u8> {
  file = system.any_path(path)

  // A pipe or a device may never end.
  if io.stat(file) is some(stat) and stat.kind is not :file | :folder {
    fail io.error(file, :not_file)
  }

  io.read(file)
}

// Cuts out each part of a path that symbolic links bring back to a folder that it has been through.
// Otherwise a cycle could meet its files under new names forever. Any other link is kept, since a
// file's own addresses start from where its link is.
fn without_laps(path: Str) -> Text {
  (folder, some(file_name)) = path.cut_last('/') else panic("a file's path is absolute")
  if real_path("{folder}/") == folder { return path }

  var names: List<Str> = [""], real_folders: List<Text> = ["/"]
  for name in folder.split('/').list()[1..] {
    names.push(name)
    real_folders.push(real_path(names.join("/")) else return path)
    first = real_folders.find(real_folders[names.size - 1]) else panic("it was just added")
    names.truncate(first + 1)
    real_folders.truncate(first + 1)
  }

  "{names.join("/")}/{file_name}"
}

// Returns none if a path can't be reached. Reading a file there will then say why.
fn real_path(path: Str) -> Text? {
  io.real_path(system.any_path(path)) catch _ { none }
}

// Two paths name one map if both of these are the same. The folder counts because a file's own
// addresses start from where its link is.
fn real_folder_and_file(path: Str) -> (Text, Text)? {
  (try real_path("{path.cut_last('/').0}/"), try real_path(path))
}

fn Library.load(edit self, path: Str) -> Id {
  if not @by_path.has(path) {
    direct = without_laps(path)
    if not @by_path.has(direct) {
      loaded = Loaded.root(@read_file(direct)) catch e { :failed(e) }
      @by_path[direct] = loaded
    }

    @by_path[path] = @by_path[direct]
  }

  match @by_path[path] {
    :root(id) => id
    :failed(failure) => fail failure
  }
}

fn Library.read_file(edit self, path: Str) -> Id {
  name = uri.relative_path(path, @working_folder)
  bytes = read_bytes(path) catch e { fail Unresolved { reason: "can't read {name}: {e.reason}" } }

  root = xml.parse(bytes) catch e { fail Unresolved { reason: "{name}:{e.line}: {e.message}" } }
  is_map = dita.is_map(root)
  address = uri.address_of(path, @map_folder)
  @files.push(File { name, address, is_map, start: @elements.size })
  file = FileId.at(@files, @files.size - 1)
  if is_map and real_folder_and_file(path) is some(real) {
    @files[file].original = @maps_by_real_path.get_or_insert(real, file)
  }

  kind: Kind = if is_map { :map } else if root.name == "dita" { :other } else { :topic }
  @store(root, kind, file, parent: none, position: 0, container: none)
}

fn Library.store(
  edit self,
  source: xml.Element,
  kind: Kind,
  file: FileId,
  parent: Id?,
  position: Size,
  container: Id?,
) -> Id {
  attributes = respelled(source.attributes, @files[file].address)
  element = Element {
    name: source.name,
    kind,
    attributes,
    children: [],
    parent,
    position,
    line: source.line,
  }

  @elements.push(Stored { element: Frozen.of(element), file })
  id = Id.at(@elements, @elements.size - 1)
  inner_container = if kind == :other { container } else { id }
  @pushes.note_element(id, source.attributes)

  if xml.value_of(source.attributes, "id") is some(name) {
    if kind == :topic {
      @topics.get_or_insert((file, name), []).push(id)
    } else if inner_container is some(owner) {
      @members.get_or_insert((owner, name), []).push(id)
    }
  }

  var children = List<Child>()
  for at, node in source.children {
    if node is :element(child) {
      is_topic = source.name == "dita" or (kind == :topic and dita.is_nested_topic(child))
      child_kind: Kind = if is_topic { :topic } else { :other }
      children.push(:element(@store(child, child_kind, file, id, at, inner_container)))
    } else {
      children.push(:leaf(node))
    }
  }

  @elements[id].element.edit_value(stored => stored.children = children)
  id
}

fn respelled(attributes: [xml.Attribute], file_address: Str) -> List<xml.Attribute> {
  if xml.value_of(attributes, "href") == dita.use_conref_target { return attributes }
  attributes.map(attribute => if attribute.name == "href" {
    xml.Attribute { name: "href", value: uri.rebase(attribute.value, file_address) }
  } else {
    attribute
  })
}
