// What the filters leave out of a manual, and what the writer is told of that.
part of resolver

// Judges an element that the manual is about to use.
fn Resolver.excludes(edit self, id: Id, filters: [Filter]) -> Bool {
  fate = @library.fate(id, filters)
  if fate is :grouped(holder, attribute) {
    @reject(holder, attribute, "a grouped value can't be filtered")
  }

  fate == :excluded
}
