// What the filters leave out of a manual, and what the writer is told of that.
part of resolver

// True if a filter has excluded an element that would otherwise have been used.
spec fn is_anything_excluded() -> Bool {
  Resolver.is_excluded returned true and Library.own_fate returned :excluded(_)
}

// True if each of these elements was judged by these filters and kept, and its content is still
// under them.
spec fn have_all_passed(parts: [Part], filters: Filters) -> Bool {
  every part in parts {
    if part is :piece(piece) {
      piece.content.context.filters == filters
        and any Resolver.excludes(_, id, judges) returned false {
          id == piece.content.id and judges == filters
        }
    }
  }
}

fn Resolver.excludes(edit self, id: Id, filters: Filters) -> Bool {
  claim if filters is none { not result }

  @is_excluded(@library.fate(id, @library.listed(filters)))
}

// Takes the fate of an element that the manual needs, and so refuses one that can't be judged.
fn Resolver.is_excluded(edit self, fate: Fate) -> Bool {
  if fate is :grouped(holder, attribute) {
    @reject(holder, attribute, "a grouped value can't be filtered")
  }

  fate is :excluded(_)
}

// Returns the first excluded element, if the filters left nothing else of these parts.
fn only_excluded(parts: [Part]) -> Id? {
  some(:excluded(id)) = parts.first() else return none
  is_anything_left =
    parts.any(part => part is :piece(_) or (part is :leaf(node) and not node.is_blank()))
  if is_anything_left { none } else { id }
}

// Returns true if an element has no text, and no child that the filters leave in.
fn Resolver.is_blank(edit self, site: Site) -> Bool {
  claim uses_only_own_keys(@keys, site.context.scope)
  claim if result {
    every child in (old @library).element(site.id).children {
      if child is :leaf(node) { node.is_blank() } else { site.context.filters is not none }
    }
  }

  // After a runaway, a look at a child would use up the one visit to what it borrows.
  may_lose_children = site.context.filters is not none and not @problems.has_runaway
  element = @library.element(site.id)
  for child in element.children {
    is_blank = match child {
      :element(id) => may_lose_children and only_excluded(@expand(site.child(id))) is not none
      :leaf(node) => node.is_blank()
    }

    if not is_blank { return false }
  }

  true
}

// A borrower that says who it's for was probably meant to stay, so it isn't left out in silence.
fn Resolver.warn_of_borrower(edit self, borrower: Site, lender: Id, excluded: Id) {
  attribute = @library.filtering_attribute(borrower.id, borrower.context.filters) else return
  var reason =
    "this is left out, since a filter excludes {@library.describe(excluded)}, which it borrows"
  if lender != excluded { reason.add(" through {@library.describe(lender)}") }
  @warn(borrower.id, attribute, reason)
}

// Warns if these parts are what a map's reference led to, and nothing is left of them.
fn Resolver.warn_if_unpublished(edit self, site: Site, parts: [Part]) {
  excluded = only_excluded(parts) else return
  if site.trail is :after(_, step) and step.target.element == site.id {
    reason = "nothing is published for this, since a filter excludes {@library.describe(excluded)}"
    @warn(step.source, step.attribute, reason)
  }
}
