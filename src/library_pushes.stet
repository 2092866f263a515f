// Pushing content with conaction isn't supported, so each push that the filters keep gets a
// warning. A push changes another topic, so it matters even if its own is never published.
part of library

type Pushes {
  elements: List<Id> = [],  // Those that have a conaction, in all the files that have been read.
  filterings: Map<FileId, Set<Filters>> = Map(),  // The filters of each use of a file.
  branch_filters: Map<Id, Filter> = Map(),  // The filter that a ditavalref gives its parent.
  unpublished_topics: Map<Text, Unpublished> = Map(),  // These are keyed by their addresses.
}

// The first reference to a topic that isn't published, and the filters of every one.
type Unpublished { source: Id, filterings: Set<Filters> = Set() }

pub data Warning { element: Id, message: Text }

fn Pushes.note_element(edit self, id: Id, attributes: [xml.Attribute]) {
  if xml.value_of(attributes, "conaction") is not none { @elements.push(id) }
}

fn Pushes.note_use(edit self, file: FileId, filters: Filters) {
  if not @elements.is_empty() { @filterings.get_or_insert(file, Set()).add(filters) }
}

fn Pushes.note_branch(edit self, branch: Id, filter: Filter) { @branch_filters[branch] = filter }

// Notes a topic that a map names and doesn't publish, which may never be read otherwise.
pub fn Library.note_unpublished(edit self, address: Str, source: Id, filters: Filters) {
  edit topic = @pushes.unpublished_topics.get_or_insert(address.cut('#').0, Unpublished { source })
  topic.filterings.add(filters)
}

// This has to come last, once every use of every file is known.
pub fn Library.push_warnings(edit self) -> List<Warning> {
  var warnings = List<Warning>()
  for address, topic in copy @pushes.unpublished_topics {
    @load_if_it_pushes(address, topic.filterings) catch e {
      message = "any push in this topic is missed: {e.reason}"
      warnings.push(Warning { element: topic.source, message })
    }
  }

  for element in @pushes.elements {
    if not @is_kept_in_some_use(element) { continue }
    reason = "pushing content isn't supported, so this is left as it is"
    warnings.push(Warning { element, message: "{@quote(element, "conaction")}: {reason}" })
  }

  warnings
}

// A file that's missing has no pushes, and few files need parsing.
fn Library.load_if_it_pushes(edit self, address: Str, filterings: Set<Filters>) {
  path = uri.file_path(address, @map_folder)
  if @by_path.get(path) is not some(:root(_)) and may_push(path) { _ = @load(path) }
  some(:root(root)) = @by_path.get(path) else return
  for filters in filterings { @pushes.note_use(@elements[root].file, filters) }
}

fn may_push(path: Str) -> Bool {
  read_bytes(path).contains("conaction") catch e {
    e.reason is not :missing | :is_folder | :not_folder
  }
}

fn Library.is_kept_in_some_use(self, id: Id) -> Bool {
  filterings = @pushes.filterings.get(@elements[id].file) else return false
  filterings.any(
    filters => @fate(id, @branch_filters_around(id) + @listed(filters)) is not :excluded(_)
  )
}

fn Library.branch_filters_around(self, id: Id) -> List<Filter> {
  var filters = if @element(id).parent is some(parent) {
    @branch_filters_around(parent)
  } else {
    []
  }

  if @pushes.branch_filters.get(id) is some(own) { filters.push(own) }
  filters
}
