// Content references: what an element turns into once it has borrowed another's content.
part of resolver

// An attribute remembers where it was written, since one element can combine several others'.
type Attribute { name: Text, value: Text, site: Site }

// An element with its conref resolved. Its children, which aren't resolved yet, are those of the
// element at `content`.
type Piece {
  name: Text,
  attributes: List<Attribute>,
  content: Site,
  borrowed_through: List<Id> = [],  // The borrowers and key definitions that led to `content`.
}

// An excluded element keeps its place among the parts, so that a range's ends stay where they are.
type Part = piece(Piece) | leaf(xml.Node) | excluded(Id)

const reuse_attributes: List<Text> = ["conref", "conkeyref", "conrefend"]

fn Piece.attribute(self, name: Str) -> read Attribute? {
  from self

  @attributes.first_where(attribute => attribute.name == name)
}

// Returns every element that went into a piece, from the one that it replaces to the last lender.
fn Piece.route(self) -> List<Id> { @borrowed_through + [@content.id] }

// Returns the same, or nothing if the piece doesn't borrow.
fn Piece.borrowed_route(self) -> List<Id> {
  if @borrowed_through.is_empty() { [] } else { @route() }
}

// Returns the element whose place a piece takes, which is its own unless it's borrowed.
fn Piece.written_at(self) -> Id { @borrowed_through.first() else @content.id }

// Returns true if a link or a borrower led straight to this piece.
fn Piece.is_addressed(self) -> Bool {
  @content.context.link_target == @content.id or not @borrowed_through.is_empty()
}

fn Piece.set(edit self, name: Str, value: Str) {
  @remove(name)
  @attributes.push(Attribute { name, value, site: @content })
}

fn Piece.remove(edit self, name: Str) { @attributes.retain(attribute => attribute.name != name) }

fn Piece.plain_attributes(self) -> List<xml.Attribute> {
  @attributes.map(attribute => xml.Attribute { name: attribute.name, value: attribute.value })
}

fn Piece.to_element(self, take children: List<xml.Node>) -> xml.Element {
  xml.Element { name: @name, attributes: @plain_attributes(), children }
}

spec fn are_all_in(parts: [Part], scope: ScopeId?) -> Bool {
  every part in parts {
    if part is :piece(piece) { piece.content.context.scope == scope }
  }
}

// True if these are the same elements and text as before, whatever their names and attributes.
spec fn have_same_content(parts: [Part], before: [Part]) -> Bool {
  parts.size == before.size and every at, part in parts {
    if part is :piece(piece) {
      before[at] is :piece(lent)
        and piece.content.id == lent.content.id
        and piece.content.context == lent.content.context
    } else {
      before[at] == part
    }
  }
}

// A conkeyref was met while the keys were still being collected.
type NeedsKeys {}

// Returns what takes an element's place, which is nothing if its reference is broken.
fn Resolver.expand(edit self, site: Site) -> List<Part> {
  @expand_in_outline(site) catch NeedsKeys(_) { panic("only the outline's sites lack a scope") }
}

fn Resolver.expand_in_outline(edit self, site: Site) -> List<Part> {
  claim if succeeds {
    @problems.has_error or is_anything_excluded() or result.first() is some(:piece(_))
  }

  claim if succeeds { are_all_in(result, site.context.scope) }
  claim if succeeds { have_all_passed(result, site.context.filters) }
  claim before Resolver.look_up(_, _, scope, _) { scope == site.context.scope }
  claim uses_only_own_keys(@keys, site.context.scope)

  if @excludes(site.id, site.context.filters) { return [:excluded(site.id)] }
  element = @library.element(site.id)
  attributes = element.attributes.map(attribute => Attribute {
    name: attribute.name,
    value: attribute.value,
    site,
  })

  var own = Piece { name: element.name, attributes, content: site }

  // What a link leads to is lifted out of the elements around it.
  left_behind = if site.context.link_target == site.id { @inherited_attributes(site) } else { [] }

  step = @content_reference(own) catch e {
    match e {
      Unresolved(failure) => @reject(site.id, element.borrowing_attribute(), failure.reason)
      Cycle(cycle) => @problems.cycle(cycle, @library)
      NeedsKeys(failure) => fail failure
    }

    return []
  }

  reference = step else {
    own.add_missing(left_behind)
    return [:piece(own)]
  }

  start = @follow(site, reference) else return []
  if not @library.excludes(start.id, site.context.filters) { @check_type(site.id, start.id) }
  var parts = @expand_range(start, reference.target.range_end)
  if only_excluded(parts) is some(excluded) { @warn_of_borrower(site, start.id, excluded) }
  hand_over(edit parts, own, lent_name: @library.element(start.id).name)

  // The borrowed elements are siblings, so they inherit alike.
  inherited = @not_in_force(@inherited_attributes(start), at: site.id) + left_behind
  mark_as_borrowed(edit parts, inherited, route: [site.id] + reference.through)
  parts
}

fn mark_as_borrowed(edit parts: List<Part>, inherited: [Attribute], route: [Id]) {
  claim have_same_content(parts, old parts)

  for edit part in parts {
    :piece(borrowed) = edit part else continue
    borrowed.add_missing(inherited)
    borrowed.borrowed_through = copy route + borrowed.borrowed_through
  }
}

fn Resolver.expand_range(edit self, start: Site, end: Id?) -> List<Part> {
  claim if succeeds {
    @problems.has_error or is_anything_excluded() or result.first() is some(:piece(_))
  }

  claim if succeeds { are_all_in(result, start.context.scope) }
  claim if succeeds { have_all_passed(result, start.context.filters) }
  claim before Resolver.look_up(_, _, scope, _) { scope == start.context.scope }
  claim uses_only_own_keys(@keys, start.context.scope)

  last = end else return @expand_in_outline(start)

  // The text between the elements goes with their parent.
  if @library.excludes_parent(start.id, start.context.filters) { return @expand_in_outline(start) }
  siblings = @library.siblings_through(start.id, id => id == last)
    else panic("range_end found this among them")
  var parts = List<Part>()
  for at, sibling in siblings {
    invariant if at == 0 {
      parts.is_empty()
    } else {
      @problems.has_error or is_anything_excluded() or parts.first() is some(:piece(_))
    }

    match sibling {
      :element(id) => parts.append(@expand_in_outline(Site { ..start, id }))
      :leaf(node) => parts.push(:leaf(node))
    }
  }

  parts
}

// The borrower's id goes to the first borrowed element, and its other attributes go to every one of
// that type. The first and the last lose their own ids.
fn hand_over(edit parts: List<Part>, borrower: Piece, lent_name: Str) {
  claim have_same_content(parts, old parts)

  var without_id = copy borrower
  without_id.remove("id")

  last = parts.size - 1
  for at, edit part in parts {
    :piece(piece) = edit part else continue
    keeps_id = if at == 0 {
      borrower.attribute("id")?.value == dita.use_conref_target
    } else {
      at < last
    }

    if not keeps_id { piece.remove("id") }
    if at == 0 {
      piece.take_place_of(borrower)
    } else if piece.name == lent_name or piece.name == borrower.name {
      piece.take_place_of(without_id)
    }
  }
}

// A conkeyref comes first, and a conref beside it is for when the key isn't defined.
fn Resolver.content_reference(edit self, borrower: Piece) -> Step? {
  claim fails Unresolved or fails Cycle or is_nothing_lost()

  if borrower.attribute("conaction") is not none { return none }  // See library_pushes.stet.

  site = borrower.content
  filters = site.context.filters
  if borrower.attribute("conkeyref") is some(reference) {
    scope = site.context.scope else fail NeedsKeys {}
    if @look_up(reference, scope, :content) is some(key) {
      // The context stays the same, so the keys in borrowed content are the borrower's.
      element = @find_key_content(key, filters)
      var target = Target { element, context: site.context }
      if borrower.attribute("conrefend") is some(end) {
        // The key stands in for the file and the topic in conrefend, so only its last id counts.
        name = end.value.split_in(ascii_set("#/")).last()
        target.range_end =
          @range_end(element, filters, id => @library.element(id).attribute("id") == name)
      }

      through = route_through(key.definitions)
      return Step { source: site.id, attribute: "conkeyref", target, through }
    }

    if borrower.attribute("conref") is none { fail Unresolved { reason: @undefined_key(scope) } }
  }

  address = borrower.attribute("conref") else {
    if borrower.attribute("conrefend") is none { return none }
    fail Unresolved { reason: "it has a conrefend, but no conref or conkeyref" }
  }

  var target = Target { element: @find_content(address.value, site), context: site.context }
  if borrower.attribute("conrefend") is some(end) {
    wanted = @find_content(end.value, site)

    // If either end is excluded, the two addresses may have led to different copies of the range.
    is_cut = @library.excludes(target.element, filters) or @library.excludes(wanted, filters)
    target.range_end = @range_end(target.element, filters, id => {
      id == wanted or (is_cut and @library.namesakes(wanted).has(id))
    })
  }

  Step { source: site.id, attribute: "conref", target }
}

fn Resolver.range_end(self, start: Id, filters: Filters, is_end: fn(Id) -> Bool) -> Id {
  if @library.siblings_through(start, is_end)?.last() is some(:element(id)) {
    return @library.kept_sibling_like(id, filters) else id
  }

  fail Unresolved { reason: "its conrefend isn't a later sibling of {@library.describe(start)}" }
}

fn Resolver.find_content(edit self, address: Str, site: Site) -> Id {
  claim if succeeds { is_nothing_lost() }

  filters = site.context.filters
  if not uri.is_same_topic(address) {
    found = @library.find(@library.rebase(address, site.id), filters)
    return @library.find_first_topic(found, filters)
  }

  written_in = @library.container(site.id)
  used_in = site.context.topic else written_in
  name = address.strip_prefix("#./") else return used_in

  // The element that's meant may have been borrowed along with the reference to it.
  topics = [used_in, written_in]
  topic = topics.first_where(id => @library.has_member(id, name, filters))
    else topics.first_where(id => @library.has_member(id, name, none))
    else written_in
  @library.find_member(topic, name, filters)
}

// Gives a borrowed element the name and the attributes of the element that borrows it.
fn Piece.take_place_of(edit self, borrower: Piece) {
  overrides = borrower.attributes.filter(attribute => {
    not reuse_attributes.has(attribute.name) and attribute.value != dita.use_conref_target
  })

  borrowed = replace(edit @attributes, overrides)
  @add_missing(borrowed.filter(attribute => attribute.name != "class" or @name == borrower.name))
  @name = borrower.name
}

fn Piece.add_missing(edit self, attributes: [Attribute]) {
  for attribute in attributes {
    if @attribute(attribute.name) is none { @attributes.push(attribute) }
  }
}

// Returns the language and namespaces that an element would lose by being moved.
fn Resolver.inherited_attributes(self, site: Site) -> List<Attribute> {
  @library.xml_context(site.id)
    .map(attribute => Attribute { name: attribute.name, value: attribute.value, site })
}

// Leaves out the language and namespaces that an element already gets from those around it.
fn Resolver.not_in_force(self, attributes: [Attribute], at: Id) -> List<Attribute> {
  if attributes.is_empty() { return [] }
  present = @library.xml_context(at)
  attributes.filter(each => xml.value_of(present, each.name) != each.value)
}

// Without DTDs, a specialization can't always be told from a mistake, so this only warns.
fn Resolver.check_type(edit self, borrower: Id, lender: Id) {
  name = @library.element(borrower).name
  lent = @library.element(lender)
  if lent.name == name or (name == "topic" and lent.kind == :topic) { return }
  if lent.attribute("class") is some(class) and class.words().any(word => word.cut('/').1 == name) {
    return
  }

  @problems.warn(
    @library.location(borrower),
    "<{name}> borrows from another type of element, {@library.describe(lender)}",
  )
}
