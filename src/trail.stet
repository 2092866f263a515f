// The references that were followed to reach the content in hand. A trail is never changed, only
// extended into a new one, so what one element has borrowed is no concern of its siblings.
import ./keys { ScopeId }
import ./library { Filters, Id }

// Where an element ends up, which its meaning depends on.
pub data Context {
  scope: ScopeId? = none,  // This is none while the keys are still being collected.
  topic: Id? = none,       // The topic that it ends up in.
  filters: Filters = none,

  // The map, the topic or the key's text that the last href or keyref led to. Whether such a link
  // is followed depends on who borrows it, and where, so an element may be borrowed again beyond
  // its own link. It's circular only once a link leads to the same place again.
  link_target: Id? = none,
}

// What a reference leads to. Arriving at a target from inside that same target would never end.
pub data Target {
  element: Id,
  context: Context,
  range_end: Id? = none,  // The last sibling that's borrowed with it.
}

// Returns the target of an href or a keyref.
pub fn Target.of_link(element: Id, scope: ScopeId?, filters: Filters) -> Target {
  Target { element, context: Context { scope, filters, link_target: element } }
}

pub data Step {
  source: Id,       // The element that holds the reference.
  attribute: Text,  // The name of the attribute that holds it.
  target: Target,

  // If it names a key, the definitions that it goes through, and all that they borrow on the way.
  // These are only for the report, since passing through one twice can be harmless.
  through: List<Id> = [],
}

// Each step of the chain starts in the target of the one before it, and the first in the last's.
// The approach is how the root map got there.
pub data Cycle { chain: List<Step>, approach: List<Step> }

pub type Trail = start | after(Frozen<Trail>, Step)

pub spec fn history(trail: Trail) -> [Step] {
  :after(earlier, step) = trail else return []
  history(earlier) + [step]
}

pub fn Trail.follow(self, step: Step) -> Trail {
  // A reference is refused exactly when it leads to something that it's already inside.
  claim fails == history(self).any(earlier => earlier.target == step.target)
  claim if succeeds { history(result) == history(self) + [step] }

  // The report has every step since that target was entered, and the one that closes the circle.
  claim if fails Cycle(cycle) {
    cycle.chain.first() == step
      and cycle.approach + cycle.chain[1..] == history(self)
      and cycle.approach.last() is some(entry)
      and entry.target == step.target
  }

  if not @is_inside(step.target) { return :after(Frozen.of(self), step) }

  steps = @steps()
  entry = steps.find_where(earlier => earlier.target == step.target)
    else panic("is_inside found this step")
  fail Cycle { chain: [step] + steps[entry + 1..], approach: steps[..entry + 1] }
}

fn Trail.is_inside(self, target: Target) -> Bool {
  claim result == history(self).any(step => step.target == target)

  self is :after(earlier, step) and (step.target == target or earlier.is_inside(target))
}

fn Trail.steps(self) -> List<Step> {
  claim result == history(self)

  :after(earlier, step) = self else return []
  earlier.steps() + [step]
}
