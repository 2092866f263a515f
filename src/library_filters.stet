// The filters that have been read, and which elements they exclude. One file may be used under many
// filters, so nothing is ever taken out of it.
part of library

pub type DitavalId = index of Library.ditavals
pub type FilterListId = index of Library.filter_lists

// A branch's filter doesn't judge the ditavalref that names it, or the branch by what's around it.
pub data Filter { ditaval: DitavalId, branch: Id? = none, ditavalref: Id? = none }

// The filters that are in force, if any. Every site has these, so they have to be cheap to copy.
pub type Filters = FilterListId?

// `excluded` names the element that has the mark. `grouped` names an element and its attribute,
// which can't be judged.
pub type Fate = kept | excluded(Id) | grouped(Id, Text)

// Reads a filter for the whole manual. Its path may be relative to the working folder.
pub fn Library.manual_filter(edit self, path: Str) -> Filter {
  absolute: Text = if path.starts_with("/") { path } else { "{@working_folder}/{path}" }
  Filter { ditaval: @load_ditaval(absolute) }
}

pub fn Library.branch_filter(edit self, address: Str, branch: Id, ditavalref: Id) -> Filter {
  filter = Filter { ditaval: @load_ditaval(@path_of(address)), branch, ditavalref }
  @pushes.note_branch(branch, filter)
  filter
}

pub fn Library.listed(self, filters: Filters) -> [Filter] { @filter_lists[filters else return []] }

pub fn Library.has_all(self, filters: Filters, others: Filters) -> Bool {
  @listed(others).all(filter => @listed(filters).has(filter))
}

// Adds those that aren't in force yet. A cycle meets the same filters again, and has to arrive in
// the same context to be noticed.
pub fn Library.extended(edit self, filters: Filters, more: [Filter]) -> Filters {
  if more.all(filter => @listed(filters).has(filter)) { return filters }
  var list = copy @listed(filters)
  for filter in more { list.push_unique(filter) }
  if @filter_list_ids.get(list) is some(id) { return id }

  @filter_lists.push(list)
  id = FilterListId.at(@filter_lists, @filter_lists.size - 1)
  @filter_list_ids[list] = id
  id
}

// Returns true if a ditavalref added one of these filters.
pub fn Library.is_branch(self, filters: Filters) -> Bool {
  @listed(filters).any(filter => filter.branch is not none)
}

// Returns true if one of these filters was read from this address.
pub fn Library.is_in_force(self, address: Str, filters: Filters) -> Bool {
  @ditavals_by_path.get(uri.file_path(address, @map_folder)) is some(id)
    and @listed(filters).any(filter => filter.ditaval == id)
}

fn Library.load_ditaval(edit self, path: Str) -> DitavalId {
  if @ditavals_by_path.get(path) is some(id) { return id }
  name = uri.relative_path(path, @working_folder)
  bytes = read_bytes(path) catch e { fail Unresolved { reason: "can't read {name}: {e.reason}" } }
  parsed = ditaval.parse(bytes) catch e {
    fail Unresolved { reason: "{name}:{e.line}: {e.message}" }
  }

  @ditavals.push(parsed)
  id = DitavalId.at(@ditavals, @ditavals.size - 1)
  @ditavals_by_path[path] = id
  id
}

// Judges an element, and those around it in its file. What's excluded causes no error, so a group
// counts only if the element would otherwise be kept.
pub fn Library.fate(self, id: Id, filters: [Filter]) -> Fate {
  claim if result is :excluded(_) { Library.own_fate returned :excluded(_) }

  var fate = Fate.kept
  for filter in filters {
    match @fate_under(id, filter) {
      :kept => {}
      :excluded(marked) => return :excluded(marked)
      :grouped(holder, attribute) => fate = :grouped(holder, attribute)
    }
  }

  fate
}

// Returns the fate of something that needs two others.
pub fn Fate.and_also(self, other: Fate) -> Fate {
  if self is :excluded(_) or other == :kept { self } else { other }
}

fn Library.fate_under(self, id: Id, filter: Filter) -> Fate {
  claim if result is :excluded(_) { Library.own_fate returned :excluded(_) }

  own = @own_fate(id, filter)
  if own is :excluded(_) or filter.branch == id { return own }
  around = @fate_under(@element(id).parent else return own, filter)
  if around == :kept { own } else { around }
}

// Judges an element by its own attributes alone.
pub fn Library.own_fate(self, id: Id, filter: Filter) -> Fate {
  if filter.ditavalref == id { return :kept }
  match @ditavals[filter.ditaval].judge(@element(id).attributes) {
    :kept => :kept
    :excluded => :excluded(id)
    :grouped(attribute) => :grouped(id, attribute)
  }
}

pub fn Library.excludes(self, id: Id, filters: Filters) -> Bool {
  filters is not none and @fate(id, @listed(filters)) is :excluded(_)
}

pub fn Library.excludes_parent(self, id: Id, filters: Filters) -> Bool {
  @element(id).parent is some(parent) and @excludes(parent, filters)
}

// Returns the first kept element. If all are excluded, it prefers one that can still be the end of
// a range that has something left.
fn Library.choose(self, candidates: [Id], filters: Filters) -> Id? {
  candidates.first_where(id => not @excludes(id, filters))
    else candidates.first_where(id => not @excludes_parent(id, filters))
    else candidates.first()
}

// A <dita> element only wraps topics, so if they're all excluded, an address finds nothing else.
fn Library.first_of_excluded_topics(self, root: Id, filters: Filters) -> Id? {
  if @element(root).name != "dita" or @first_kept_child(root, filters) is not none { return none }
  @child_ids(root).first()
}

// A glossary may have thousands of topics, so this doesn't list them all.
fn Library.first_kept_child(self, parent: Id, filters: Filters) -> Id? {
  element = @element(parent)
  for child in element.children {
    if child is :element(id) and not @excludes(id, filters) { return id }
  }

  none
}

// Returns the first kept element with this one's id, among it and its later siblings.
pub fn Library.kept_sibling_like(self, id: Id, filters: Filters) -> Id? {
  if not @excludes(id, filters) { return id }
  element = @element(id)
  @namesakes(id).first_where(other => {
    @element(other).parent == element.parent
      and @element(other).position > element.position
      and not @excludes(other, filters)
  })
}

// Returns the name of a filtering attribute for which an element has its own value.
pub fn Library.filtering_attribute(self, id: Id, filters: Filters) -> Text? {
  element = @element(id)
  element.attributes.first_where(
    attribute => @listed(filters).any(filter => @ditavals[filter.ditaval].judges(attribute))
  )?.name
}
