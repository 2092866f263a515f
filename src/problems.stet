// The messages for the writer. Content that's reused is resolved many times, but each of its
// problems is reported once.
import ./library { Id, Library }
import ./trail { Cycle, Step }

pub type Problems {
  pub readonly messages: Set<Text> = Set(),
  pub readonly has_error: Bool = false,
  pub readonly has_runaway: Bool = false,  // Some reuse is circular, or too deep to tell.
  cycles: Set<List<Id>> = Set(),
}
  claim if @has_runaway or not @cycles.is_empty() { @has_error }
  claim if @has_error { not @messages.is_empty() }

pub fn Problems.new() -> Problems { Problems {} }

pub fn Problems.warn(edit self, location: Str, message: Str) {
  @messages.add("{location}: warning: {message}")
}

pub fn Problems.error(edit self, location: Str, message: Str) {
  @messages.add("{location}: error: {message}")
  @has_error = true
}

pub fn Problems.runaway(edit self, location: Str, message: Str) {
  @error(location, message)
  @has_runaway = true
}

pub fn Problems.cycle(edit self, cycle: Cycle, library: Library) {
  claim @has_error

  // It's the same cycle wherever it's entered.
  members = cycle.chain.map(step => step.source).sorted()
  if @cycles.has(members) { return }

  // The first chain takes no needless detour, but a later one may be only two others joined
  // together.
  visits = Set.of(cycle.chain.map(step => (step.target.element, step.target.context.scope)))
  if visits.size < cycle.chain.size and not @cycles.is_empty() { return }

  var message = "circular inclusion"
  for step in cycle.chain { message.add("\n  {describe_step(step, library)}") }
  for step in reverse cycle.approach {
    if not members.has(step.source) {
      message.add("\n  reached from {library.describe(step.source, step.attribute)}")
    }
  }

  @runaway(library.location(cycle.chain[0].source), message)
  @cycles.add(members)
}

fn describe_step(step: Step, library: Library) -> Text {
  source = library.describe(step.source, step.attribute)
  var text = "{source} leads to {library.describe(step.target.element)}"
  if step.target.range_end is some(end) { text.add("\n    up to {library.describe(end)}") }
  for id in step.through {
    text.add("\n    through {library.describe(id, library.element(id).borrowing_attribute())}")
  }

  text
}
