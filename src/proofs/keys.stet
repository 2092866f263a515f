// Terms and lemmas that only the proofs in keys.stet need.
part of keys

proof fn encloses_is_transitive(space: KeySpace, outer: ScopeId, middle: ScopeId, inner: ScopeId) {
  decreases inner
  claim if encloses(space, outer, middle) and encloses(space, middle, inner) {
    encloses(space, outer, inner)
  }

  if inner < space.scopes.size and space.scopes[inner].parent is some(parent) {
    encloses_is_transitive(space, outer, middle, parent)
  }
}

spec fn is_right(space: KeySpace, scope: ScopeId, key: Str, answer: Candidate?) -> Bool {
  best = answer else return not knows(space, scope, key)
  knows(space, scope, key) and wins(space, scope, key, best.binding)
}

spec fn are_right(space: KeySpace, answers: Answers) -> Bool {
  every question, answer in answers { is_right(space, question.0, question.1, answer) }
}

// True if a candidate is the winner in a child that the key names, ranked as that child is.
spec fn is_qualified(space: KeySpace, scope: ScopeId, key: Str, candidate: Candidate) -> Bool {
  any dot in 0..key.size {
    key[dot] == '.' and any child in space.children_named(scope, key[..dot]) {
      knows(space, child, key[dot + 1..])
        and wins(space, child, key[dot + 1..], candidate.binding)
        and candidate.rank == space.scopes[child].position
    }
  }
}

// True if each of these children that knows the rest of a key has a candidate.
spec fn are_heard(space: KeySpace, children: [ScopeId], rest: Str, found: [Candidate]) -> Bool {
  every child in children {
    if knows(space, child, rest) {
      child < space.scopes.size
        and any candidate in found { candidate.rank == space.scopes[child].position }
    }
  }
}
