# ditaflat

Reads an OASIS DITA 1.3 root map, fills in all reused content through scoped keys, and prints the
manual as one XML document. It's written in Stet.

    stet build                                  # writes tmp/main
    tmp/main example/manual.ditamap > tmp/flat.xml
    tmp/main example/circular.ditamap
    tmp/main --filter blender.ditaval --filter home.ditaval your.ditamap

The output is the root map, with each submap and topic inside the element that refers to it. A topic
that's used under two scopes appears twice, resolved for each:

    <topicref href="cleaning.dita" resolved-keyscope="kettle"><task id="cleaning">
      <title>Cleaning your <keyword>Acme Kettle</keyword></title>

An empty element with a `keyref` takes its key's text. If the key has none, it takes the title of the
topic that it leads to, so `<xref keyref="cleaning"/>` needs no copy of that title in the map. A link's
`resolved-keyscope` says which copy it means. Where keys are defined by keys, that's the copy of the first
definition on the way that publishes the topic.

Every relative `href` is respelled to work from the root map's folder. Problems go to standard error, and a
circular inclusion comes with its whole chain:

    example/circular.dita:5: error: circular inclusion
      example/circular.dita:5 <div conref="#t/power"> leads to example/circular.dita:7 <div id="power">
      example/circular.dita:8 <div conkeyref="safety/heat"> leads to example/circular.dita:4 <div id="heat">
        through example/circular.ditamap:2 <keydef keys="safety">
      reached from example/circular.ditamap:3 <topicref href="circular.dita">

| Exit code | Meaning |
|-|-|
| 0 | The manual was printed, perhaps with warnings. |
| 1 | The manual has errors, and nothing was printed. |
| 2 | The command line is wrong, a `--filter` is bad, or the root map can't be read as a map. |
| 3 | The output couldn't be written. |

## Filtering
`--filter FILE` filters the whole manual by a DITAVAL file, and may be repeated. A
`<ditavalref href="FILE"/>` adds a filter for its parent element, all that's published under it, and
whatever that borrows. The manual is resolved as if the excluded elements had never been written, so
with this filter a `<keydef keys="name" product="kettle">` defines nothing:

    <val><prop att="product" val="kettle" action="exclude"/></val>

- A filter judges `audience`, `platform`, `product`, `otherprops`, `props`, `deliveryTarget`, and any
  other attribute that it names. Each value takes the action of the `prop` with its `att` and `val`, else
  with only its `att`, else with neither. An element goes, with all that's inside it in its file, if
  one filter excludes all the values of one attribute.
- A borrower of excluded content is left out too, and warns if it has its own value for a filtering
  attribute. A range loses just its excluded elements. A reference to an excluded topic or map stays
  without it, and warns. A link stays as it is.
- A key's text, or its topic's title, has to pass the filters of both its definition and its user. If the
  definition is in another scope or branch, and the user's filters cut anything that it keeps, that warns.
- A definition outside a branch still wins there, and using one that the branch's filter excludes is an
  error. The mark may be on the definition, on any reference that brought its map, or around either. So
  give each product's branch a `keyscope`, and define its keys inside.
- Several products may include one common map. Its definition passes if it would win anyway, counting
  only those that the branch's filters keep.
- A key name with a dot may still point to another product's chapter, from an `xref`, a `link`, or a
  map's reference that's resource-only or in a relationship table. That gets the address, and no text
  or title. A reference that would bring in a map is refused, even if it's resource-only.
- A `keydef` of one product's map is refused if it would give that product's keys to another, even when
  the filter leaves the first product out.
- Two kept `ditavalref`s in one element are an error. Write the branch once for each filter.
- `dvrKeyscopePrefix` and `dvrKeyscopeSuffix` start no scope and rename none. A `ditavalref` that has one is
  an error, unless its branch starts a scope by a `keyscope`, or is the whole manual. The scope's names
  stay as they're written.
- A grouped value, like `product="small(kettle)"`, is an error on an element that a filter has to judge.

## What's covered
- Maps, bookmaps, submaps, branches of maps (`sub.ditamap#id`), nested topics and `<dita>` files.
- `keys` and `keyscope`, with several names each, qualified names such as `kettle.product`, and keys
  that are defined by other keys.
- `conref`, `conkeyref` and `conrefend` in topics and maps, with `#./id` and
  `-dita-use-conref-target`.
- `keyref` for text, titles, links, images, topics and submaps.

## What's left out
- Flagging, subject schemes, and renaming by `ditavalmeta`. The actions `flag` and `passthrough` just
  keep, and attributes such as `product` are passed on.
- Pushing content with `conaction`, which warns, even from a resource-only topic.
- Keys and scopes in a part of a map that's itself reached through a key. Refer to a product's map by
  `href`, or put the `keydef` for it inside that product's scope.
- Keys in other deliverables (`scope="peer"` maps), which count as undefined.
- `chunk`, `copy-to`, `coderef` and its kin, anchors, the cascade of metadata into topics, links
  from relationship tables, and a title for a link by `href` alone or to an element inside a topic.
  Their markup is passed on.
- The text of an `abbreviated-form`, the keys of an `object` (`datakeyref` and its kin), and any
  metadata that a key would hand on besides its text, such as its `author`, or its `navtitle` for a
  `topicref`.
- Reading from a URL, even a `file:` one.
- DTDs and schemas, so there's no validation, and no entity but XML's own and `&nbsp;`.
- Any encoding but UTF-8. Comments are dropped.
- Deep nesting: a file can nest 1,000 elements, and reuse can go 2,000 levels deep, counting both
  elements and references. More is an error.

NOTES.md has the finer rules.

## What's proved, and what's tested
These follow the rules in NOTES.md. The proofs start from elements that have been read. Reading and
writing XML, finding what an address names, and telling maps, topics and links apart are only tested.
REVIEWS.md lists known bugs in the parts that are only tested.

**1. The right definition wins**
- Proved: a key is found exactly if the reference's scope, or one around it, has a definition for it.
  An enclosing scope beats an inner one, then the shallowest map wins, then the earliest. That holds
  for a qualified name too, in each scope that it names.
- Proved: each definition competes in the scope and at the depth of its element. Only a `keyscope`
  changes the scope, a submap is one level deeper than its reference, and a definition that's met
  later ranks later. A `keyscope` puts its element in a new scope, unless it's refused, or is taken as
  another name for a scope that has just begun.
- Only tested, against a slow model on generated manuals: that maps are walked in document order,
  which names a scope gets, when two `keyscope`s name one scope, and the tie when one scope gives a
  qualified name twice.
- Also only tested: that a reference goes on to use the winner, and the scope of an element that has
  a `conkeyref`.

**2 and 7. One product's warning never lands in another's chapter**
- Proved: every definition that a topic uses is in the scope that it's published for, or in one
  around it. That covers any depth of borrowing, keys that are defined by keys, a key's text and a
  topic's title. The proof says nothing of a topic that uses a key with a dot in its name, directly
  or not.
- Only tested: those topics, that a topic is published for its reference's scope, and the keys in a
  map's own references and metadata. So is the refusal when a `keydef` of one product's map would give
  its keys to another. Generated manuals share a topic and a submap among products, with plain,
  dotted and qualified keys, and are compared with a model. Generated pairs of products, with and
  without a `keyscope`, have to keep their own warnings or be refused, with advice that works. So
  does the blender when the kettle is filtered out, and symbolic links to the maps have to change nothing.
  Generated branches with a `dvrKeyscopePrefix` have to keep their own warnings, or be refused.

**3 and 4. A cycle is reported with its chain, and harmless reuse passes**
- Proved: the check for cycles refuses a step exactly when it leads to something that it's already
  inside, and its chain has every step since then. Any other step is taken, unless it's past the depth
  limit, or a cycle or that limit has already been met.
- Only tested: that every reference goes through that check, what counts as the same target, that the
  report names every file and element, and that the run ends. Generated graphs go through topics,
  maps, ranges, keys that are defined by keys, borrowed definitions, a key's text, titles and linked
  folders. Generated maps have to give the same manual whether their references are borrowed or written
  out.

**5 and 8. Nothing goes missing silently**
- Proved: a manual is printed only if no error has been reported, and otherwise there's a message. The
  checks for rules 7 and 18 also look through excluded content. A fault there isn't an error, here or below.
- Proved: it's an error if a topic or a submap that's to be published can't be found, a `conref` or
  `conkeyref` can't be resolved, or a cycle is met. So is an element or a submap that resolves to
  nothing, unless a filter excluded something on the way.
- Links and pictures aren't checked, so one to a missing file or id can pass with no message. A title
  that can't be found gives only a warning.
- Only tested: that what's resolved all reaches the output, that a filter takes no more than it
  should, that a message says where, and all the warnings, such as those for a push or an undefined
  `keyref`. Generated manuals have a file, an id or a key taken away. Generated references inherit a
  `format` or a `scope`, and have to warn exactly if that leaves them out, with advice that works.

**6. Text comes out as it was written, and no file is changed**
- Only tested: generated content comes through the whole resolver unchanged, in place or borrowed, and
  keeps its language and namespaces. Another parser reads what's printed for damaged topics. How
  an `href` is respelled, and how a borrower's attributes are merged, are tested on examples.
- The compiler checks that the program only reads files. It reads any regular file that a map or a
  topic names, wherever that is, so look over a stranger's manual before you publish its output.

**9. A link into another manual never needs that manual's files**
- Proved: once a `keyref`'s key has been found, and is peer or external, making its address never
  gives an error.
- Only tested: which keys count as peer or external, the address itself, the warning when it can't
  reach its element, and that nothing else needs the file.

**10 to 12. A filter takes out what it excludes, only where it applies, and nothing else**
- Proved: one filter's verdict on an element's own attributes. It's "exclude" exactly if some filtering
  attribute has values, none of them grouped, and the closest `prop` excludes each.
- Proved: an element, or what it borrows at any depth, is used only if it passed a check against the
  filters in force there. Where no filter is in force, every element passes.
- Only tested: that this check follows each filter's verdict, on the element and on those around it. So
  is reading a filter, which filters are in force for a branch, a key's text or a title, the text between
  a range's elements, which element an address finds, and the refusals.
- So the three rules as a whole are only tested. Generated manuals have to match the same manual with the
  excluded elements never written, show none of their text, give each branch what its filter would
  alone, and be unchanged by a filter that excludes nothing.

**13 and 14. A branch gets nothing through an excluded definition, and a common map passes**
- Only tested, apart from which attributes a filter excludes. In generated manuals, maps bring one
  another's keys for any product. A branch that takes text, content, a picture or a chapter has to be
  refused exactly if `--filter` would give it other definitions. A link with a dot has to get its address,
  and only text that `--filter` gives too. Several filters at once, grouped values, a common map inside
  the branch, a map's references that only point, and the message are tested on examples.

**15 and 16. A title replaces no text of mine, and is the right topic's**
- Proved: an element takes a key's text or a title only if all of its text is blank. Where no filter is
  in force, it also has to have no child element. A borrower is judged by what it borrows, since its own
  content is dropped.
- Only tested: which text counts as blank, finding a key's text, that it comes before a title, which topic
  and which scope a title comes from, and the warning when there's none. So none of rule 16 is proved.
  Generated links, with keys that are defined by keys in several scopes, are compared with a slow model.
  Generated keys have keywords of every kind. The generated manuals for cycles and filters have titles too.

**17. A link leads to the copy that its key publishes**
- Only tested. Generated links pass through definitions that may or may not publish the topic, in several
  scopes and branches, and have to name the first copy that's in the output.

**18. Half of another product's title is never shown in silence**
- Only tested. Generated uses of another product's key have to warn exactly if they show less than that
  product's own use does, whether what's cut is written there, borrowed or given by a key.
