# ditaflat

ditaflat turns a manual that's written in OASIS DITA 1.3 into one XML document, with all of its reused
content filled in. It's for technical writers who share topics among several products, and who need each
product's chapters to get that product's own names and warnings.

In DITA, topics hold the text and maps arrange the topics. An element can borrow another's content by its
address (`conref`) or through a key (`conkeyref`), which is a name that a map defines. A `keyscope` lets one
key mean different things in different branches of a map.

## Flattening a manual
The program is written in Stet. Run these commands from the top of the project. The first builds the
program as `tmp/main`, and the second flattens the example manual, given its root map.

    stet build
    tmp/main example/manual.ditamap > tmp/flat.xml

The output is the root map, with each submap and topic inside the element that refers to it. The example's
kettle and blender share the topic `cleaning.dita`, so it appears twice, filled in for each. The kettle's
copy starts like this:

    <topicref href="cleaning.dita" resolved-keyscope="kettle"><task id="cleaning">
      <title>Cleaning your <keyword>Acme Kettle</keyword></title>

The attribute `resolved-keyscope` tells the copies apart, and on a link it says which copy the link means.
Every relative `href` is respelled to start from the root map's folder.

Warnings and errors go to standard error. If there's an error, no manual is printed. This example has two
elements that borrow each other:

    tmp/main example/circular.ditamap

The error names every file and element in the circle:

    example/circular.dita:5: error: circular inclusion
      example/circular.dita:5 <div conref="#t/power"> leads to example/circular.dita:7 <div id="power">
      example/circular.dita:8 <div conkeyref="safety/heat"> leads to example/circular.dita:4 <div id="heat">
        through example/circular.ditamap:2 <keydef keys="safety">
      reached from example/circular.ditamap:3 <topicref href="circular.dita">

| Exit code | Meaning |
|-|-|
| 0 | The manual was printed, perhaps with warnings. |
| 1 | The manual has errors, and nothing was printed. |
| 2 | The command line is wrong, a `--filter` is bad, or the root map can't be read as a map. |
| 3 | The output couldn't be written. |

## What's covered
- It reads maps, bookmaps, submaps, branches of maps (`sub.ditamap#id`), nested topics and `<dita>` files.
- It resolves `keys` and `keyscope`, which may each have several names. A key may be defined by another
  key, and a qualified name such as `kettle.product` reaches into another scope.
- It fills in `conref`, `conkeyref` and `conrefend` in topics and maps, with `#./id` and
  `-dita-use-conref-target`.
- It resolves `keyref` for text, links, images, topics and submaps. An empty element takes its key's text,
  or else the title of the topic that the key leads to.
- It filters the whole manual, or one branch, by DITAVAL files.

## Filtering
A filter is a DITAVAL file that says which content to leave out. This one, `example/blender.ditaval`,
excludes every element that's marked `product="kettle"`:

    <val><prop att="product" val="kettle" action="exclude"/></val>

So this command prints the blender's manual alone. You can give `--filter` more than once.

    tmp/main --filter example/blender.ditaval example/manual.ditamap

To filter just one branch of a map, put a `<ditavalref href="blender.ditaval"/>` inside it. That filter
applies to its parent element, all that's published under it, and whatever that borrows.

The manual is resolved as if the excluded elements had never been written. But a branch's filter can't take
away a key's definition outside that branch, and using one that it excludes is an error. So give each
product's branch a `keyscope`, and define its keys inside.

NOTES.md has the finer rules, for filters and for everything else.

## What's left out
- There's no flagging, no renaming by `ditavalmeta`, and no use of subject schemes. The actions `flag` and
  `passthrough` just keep an element, and attributes such as `product` are passed on.
- Content isn't pushed. A `conaction` gives a warning, even from a resource-only topic.
- A part of a map that's itself reached through a key can't define keys or start scopes. Refer to a
  product's map by `href`, or put the `keydef` for it inside that product's scope.
- Keys in other deliverables (`scope="peer"` maps) count as undefined.
- The markup for `chunk`, `copy-to`, `coderef` and its kin, and anchors is passed on, and isn't acted on.
  Metadata doesn't cascade into topics, and relationship tables make no links.
- A link gets no title if it has only an `href`, or if it leads to an element inside a topic.
- An `abbreviated-form` gets no text, and the keys of an `object` (`datakeyref` and its kin) aren't
  resolved. A key hands on no metadata besides its text, such as its `author`, or its `navtitle` for a
  `topicref`.
- Nothing is read from a URL, even a `file:` one.
- DTDs and schemas aren't read, so there's no validation, and no entity but XML's own and `&nbsp;`.
- Files have to be in UTF-8. Comments are dropped.
- A file can nest 1,000 elements, and reuse can go 2,000 levels deep, counting both elements and
  references. More is an error.

## Known limits
These are faults and surprises that haven't been mended. None gives a message, unless it says so.

The first ones are exceptions to the rules that must always hold. Each gives its rule's number in NOTES.md.
- **A link may show another topic's title, against rule 10.** In a filtered branch, a link to an unfiltered
  chapter takes the title of the file's first topic that the branch keeps, which may not be the chapter's
  first. It only warns of cut text, and if the chapter is in the root scope, it doesn't warn at all.
- **A link may miss the copy that's published, against rule 11.** It may name an empty copy, if that topic only
  borrows an excluded one. The empty copy's own reference does warn.
- **Content may go missing silently, against rule 4.**
  - A term stays empty if its key passes through a filtered branch to a definition that the branch excludes.
  - A push is missed if its topic is unpublished and in UTF-16.
  - A resource-only map of keys defines nothing if it inherits `scope="external"`. A `conkeyref` then takes its
    fallback, which may be another product's warning, against rule 2 as well.
  - A chapter drops out inside a `topicref` with `scope="peer"`. A `topicref` or an `image` loses its own
    `href` if its key has only text.
- **Your text may not come out as you wrote it, against rule 5.**
  - A borrower that binds a namespace prefix differently from its lender changes the borrowed elements'
    namespace.
  - A link to `#./id` inside a title leads into the topic that shows the title, and not the title's own.
  - Respelling spoils a URL with a space in front. It also drops the `./` that protects a name with a colon,
    and breaks a name with a bare `%` in a folder such as `my docs`. A topic with such a name is refused.
  - A `navtitle` attribute isn't a key's text, even with `locktitle="yes"`, so the topic's title replaces it.
  - A processing instruction is dropped from an otherwise empty element that takes a key's text.
- **A common map may be refused, against rule 7.** If it's symbolically linked into each product's folder, it
  counts as a different map in each, so using its keys in a filtered branch can be an error.

The rest can still surprise a writer.
- A `keydef` of a map, or a resource-only `mapref`, publishes that map's chapters if the map or their
  `topicref`s say `processing-role="normal"`. A `topicsubject` publishes its subject's topic, and an empty key
  reference in a `ditavalmeta` gets a whole topic in place of a title.
- A broken link or a missing picture usually passes. A range whose first element is excluded loses its
  borrower's id, so a link to that borrower leads nowhere.
- A mistyped filter excludes nothing, as with two values in one `val`. A filter doesn't see an attribute
  that's a default in the file's DOCTYPE.
- A link with only a `desc`, or an empty `linktext`, isn't empty, so it gets no title. An `anchorkey` does get
  one. An image that's known only by its `class` gets its key's text with no `alt` around it, and one with an
  `alt` attribute gets an `alt` element too.
- One empty link stops the manual if its topic's title can't be filled in there, as when the title borrows by
  a key that only the products define. The error doesn't name the link.
- `<keydef keys="k" href="">` is reported as a circular inclusion, since the empty address means its own map.
- Only `href` is respelled, so an `object`'s `data` and an SVG's `xlink:href` break in a subfolder. An SVG's
  `<use href="#i"/>` is respelled, which breaks it too.
- In a folder that's reached by a symbolic link, `../` starts from the link, and not from the real folder.
- Some large manuals are slow.
  - Empty links to a chapter with 40,000 `topicref`s directly inside it, one from each, took 68 s.
  - 4,000 submaps that each include one map of 50 keys took 37 s, against 4 s if only the root includes it.
  - 20,000 scopes with one name, each using a key by that name, took 84 s.
  - Twenty maps of keys that each include all the earlier ones print 89 MB, which doubles with each further map.
  - A filtered manual that uses a key from a `keydef`'s map reads its excluded maps too. With 200 products of
    2,000 keys each, that took 1.1 GB.

## What's proved, and what's only tested
Stet's compiler has checked each proved statement for every input. A tested one has been tried on examples,
and usually on generated manuals too. The proofs start from elements that have already been read, so reading
and writing XML, finding what an address names, and telling maps, topics and links apart are only tested.
The known limits above are all in the parts that aren't proved.

**The right definition of a key wins.**
- It's proved that a key is found exactly if the reference's scope, or one around it, defines it. An
  enclosing scope beats an inner one, then the shallowest map wins, and then the earliest definition. That
  holds for a qualified name too, in each scope that it names.
- It's proved that each definition competes in the scope and at the depth of its element. Only a `keyscope`
  changes the scope, a submap is one level deeper than its reference, and a definition that's met later
  ranks later. A `keyscope` starts a new scope, unless it's refused, or is taken as another name for a scope
  that has just begun.
- It's only tested that maps are walked in document order, and that a reference goes on to use the winner.
  The same goes for which names a scope gets, when two `keyscope`s name one scope, the scope of an element
  that has a `conkeyref`, and the tie when one scope gives a qualified name twice.

**One product's warning never lands in another's chapter.**
- It's proved that every definition that a topic uses is in the scope that the topic is published for, or
  in one around it. That covers any depth of borrowing, keys that are defined by keys, a key's text and a
  topic's title. The proof says nothing of a topic that uses a key with a dot in its name, directly or not.
- Those topics are only tested, and so are the keys in a map's own references and metadata, and that a topic
  is published for its reference's scope. It's also only tested that a manual is refused if a `keydef` of
  one product's map would give its keys to another, or if a branch relies on `dvrKeyscopePrefix`.

**A circular inclusion is reported with its chain, and harmless reuse passes.**
- It's proved that the check for cycles refuses a step exactly when it leads to something that it's already
  inside, and that its chain has every step since then. Any other step is taken, unless it's past the limit
  on depth, or a cycle or that limit has already been met.
- It's only tested that every reference goes through that check, that the report names every file and
  element, and that the run ends. What counts as the same target is only tested too.

**Nothing goes missing silently.**
- It's proved that a manual is printed only if no error has been reported, and that otherwise there's a
  message. Two checks also look through excluded content, for another product's map and for text that a
  filter has cut. A fault that they meet there isn't an error.
- It's proved to be an error if a topic or a submap that's to be published can't be found, a `conref` or a
  `conkeyref` can't be resolved, or a cycle is met. So is an element or a submap that resolves to nothing,
  unless a filter excluded something on the way. This doesn't cover links, pictures or a link's title.
- It's only tested that all that's resolved reaches the output, and that a message says where its problem
  is. All the warnings are only tested, such as those for a push, an undefined `keyref`, a missing title, or
  a chapter that's left out for a `format` that it inherits.

**Your text comes out as you wrote it, and your files aren't changed.**
- The compiler checks that the program only reads files. It reads any regular file that a map or a topic
  names, wherever that is, so look over a stranger's manual before you publish its output.
- It's proved that an element takes a key's text or a title only if all of its own text is blank. Where no
  filter is in force, it also has to have no child element. A borrower is judged by what it borrows, since
  its own content is dropped. Which text counts as blank is only tested.
- It's only tested that content comes through unchanged, with its language and namespaces, and that the
  output is well formed. So is how an `href` is respelled, and how a borrower's attributes are merged.

**A link into another manual never needs that manual's files.**
- It's proved that once a `keyref`'s key has been found, and is peer or external, making its address never
  gives an error.
- It's only tested that the right keys count as peer or external, that the address is right, and that
  nothing else needs the file.

**A filter takes out what it excludes, only where it applies, and nothing else.**
- It's proved that one filter excludes an element by its own attributes exactly if some filtering attribute
  has values, none of them grouped, and the closest `prop` excludes each.
- It's proved that an element, or what it borrows at any depth, is used only if it passed a check against
  the filters in force there. Where no filter is in force, every element passes.
- It's only tested that this check follows each filter's verdict, on the element and on those around it. The
  same goes for reading a filter, which filters are in force for a branch, a key's text or a title, the text
  between a range's elements, and every refusal. So the promise as a whole is only tested.
- It's only tested that a filtered branch gets nothing through a definition that its filter excludes, and
  that a map which several products share still passes.

**A link leads to the right copy of its topic, and shows the right text.**
- None of this is proved. It's only tested that a link names the copy that its key publishes, that a key's
  text is found and comes before a title, and that a title comes from the right topic and scope. So is the
  warning when a filter cuts another product's title.

## Working on the code
Start at the top of `src/resolver.stet`, which says what each file does. NOTES.md has the rules that a change
has to keep. These commands check the proofs and run the tests:

    stet prove --thorough
    stet test --thorough --scripts

Each file of tests is named for the code that it tries.

| Where | What's there |
|-|-|
| `src/NAME.tests` | Examples for `src/NAME.stet`. Those in `main.tests` try the command line and `example/`. |
| `src/cases/` | The owner's cases, which run through the whole command. |
| `src/properties/` | Tests on generated manuals, and the slow models that they're compared with. |
| `src/manuals.tests`, `src/samples/` | The helpers and the small manuals that tests share. |
| `test/` | Scripts that run the built program, on real files and on very large manuals. |
