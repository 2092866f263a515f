// What the filters leave out of a manual, and what the writer is told of that.
part of resolver

// Judges an element that the manual is about to use.
fn Resolver.excludes(edit self, id: Id, filters: [Filter]) -> Bool {
  fate = @library.fate(id, filters)
  if fate is :grouped(holder, attribute) {
    @reject(holder, attribute, "a grouped value can't be filtered")
  }

  fate == :excluded
}

// Returns the first excluded element, if the filters left nothing else of these parts.
fn only_excluded(parts: [Part]) -> Id? {
  some(:excluded(id)) = parts.first() else return none
  is_anything_left =
    parts.any(part => part is :piece(_) or (part is :leaf(node) and not node.is_blank()))
  if is_anything_left { none } else { id }
}

// A borrower that says who it's for was probably meant to stay, so it isn't left out in silence.
fn Resolver.warn_of_borrower(edit self, borrower: Site, lender: Id, excluded: Id) {
  attribute = @library.filtering_attribute(borrower.id, borrower.context.filters) else return
  var reason =
    "this is left out, since a filter excludes {@library.describe(excluded)}, which it borrows"
  if lender != excluded { reason.add(" through {@library.describe(lender)}") }
  @warn(borrower.id, attribute, reason)
}

// Warns if these parts are what a map's reference led to, and nothing is left of them.
fn Resolver.warn_if_unpublished(edit self, site: Site, parts: [Part]) {
  excluded = only_excluded(parts) else return
  if site.trail is :after(_, step) and step.target.element == site.id {
    reason = "nothing is published for this, since a filter excludes {@library.describe(excluded)}"
    @warn(step.source, step.attribute, reason)
  }
}
