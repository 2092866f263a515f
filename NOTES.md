# Notes

## Open questions
- **Whose keys does borrowed content use?** DITA 1.3 says those of the place that borrows it, and so
  do we. So `conkeyref="b.warnings/hot"`, written in scope `a`, borrows b's warning, but a product
  name inside that warning is a's. The owner may prefer b's.
- **Whose keys does a key's own text use?** We use the scope that defines the key, so that
  `b.full-name` never mixes in a's model number. A key in the root map therefore can't build its
  text from keys that only the products define.
- **Should an undefined `keyref` stop the run?** DITA lets the element fall back on its own `href`
  or text, so it's a warning. An undefined `conkeyref` with no `conref` to fall back on is an error.

## Rules that must always hold
1. The right definition wins: an enclosing scope beats an inner one, and within a scope the
   shallowest map wins, then document order.
2. One product's warning never lands in another's chapter. A topic is resolved separately for each
   scope that uses it.
3. A circular inclusion is reported with every file and element in its chain, and never hangs the run.
4. Harmless repeated reuse passes.
5. Nothing goes missing silently. If borrowed content can't be filled in, I'm told where, and I get
   no half-finished manual.
6. My text comes out as I wrote it, and my files are never changed.
