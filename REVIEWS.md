# Reviews
Bugs 2, 7, 8 and 9 have since been fixed. Of the owner's items, "Half a title", "The wrong product's name"
and `dvrKeyscopePrefix` are settled.

## 2027-01-07, at 2c07dce
I ran the built program on hand-made manuals, mostly for titles: keys that are defined by keys, other
scopes, filtered branches, specialized elements, odd spaces, a topic that links to itself, cycles through
borrowed topics, a file that's cut short, a folder and a device as a topic, and a map behind an excluded
definition. I also tried the limits on depth, 40,000 topics, and the output as input. Nothing panicked or
hung. I didn't try symbolic links, or a file that changes during a run.

Below, `t.dita` is a topic whose body has the text given, and `blender.ditaval` is
`<val><prop att="product" val="kettle" action="exclude"/></val>`.

### Bugs, worst first

**1. A link to the kettle's chapter shows the title of the blender's topic, with no warning.**

    <map>
      <topicgroup keyscope="kettle"><topicref keys="care" href="care.dita"/></topicgroup>
      <topicgroup keyscope="blender"><ditavalref href="blender.ditaval"/><topicref href="t.dita"/></topicgroup>
    </map>

    care.dita: <dita>
                 <topic id="k" product="kettle"><title>Descaling the kettle</title></topic>
                 <topic id="b" product="blender"><title>Sharpening the blades</title></topic>
               </dita>
    t.dita:    <xref keyref="kettle.care"/>

- Right: the link leads to `k`, which the blender's filter excludes, so it stays empty and warns. That's
  what happens if the kettle has a `ditavalref` too. See rule 16, and in NOTES.md, "If the definition with
  the address is in a scope or a branch that the element isn't in, only that definition's filters choose
  which topic the address means."
- Got: `<xref href="care.dita" resolved-keyscope="kettle">Sharpening the blades</xref>`, and exit 0.
- It's the same if both topics have the id `care` and the address is `care.dita#care`. Then the kettle's
  chapter doesn't even have the topic whose title is shown.

**2. A title replaces a key's text that's written as a kind of keyword, with no warning.**

    <map>
      <keydef keys="cmd" href="c.dita">
        <topicmeta><keywords><cmdname>descale</cmdname></keywords></topicmeta>
      </keydef>
      <topicref href="t.dita"/>
    </map>

    c.dita: <topic id="c"><title>Removing limescale</title></topic>
    t.dita: Type <cmdname keyref="cmd"/>.

- Right: "Type descale.", by rule 15. In DITA 1.3 a `cmdname` is a `keyword`, and may stand in `keywords`.
  README.md doesn't list that as left out. At the least there should be a warning, as there is if the
  key has no `href`.
- Got: `Type <cmdname href="c.dita">Removing limescale</cmdname>.`, and exit 0. It's the same with
  `class="+ topic/keyword sw-d/cmdname "` on the definition's `cmdname`.

**3. A term is left empty with no warning.**

    <map>
      <topicgroup keyscope="kettle" product="kettle"><keydef keys="c" href="c.dita"/></topicgroup>
      <topicgroup keyscope="blender">
        <ditavalref href="blender.ditaval"/><keydef keys="alias" keyref="kettle.c"/>
      </topicgroup>
      <topicref href="t.dita"/>
    </map>

    c.dita: <topic id="c"><title>Cleaning</title></topic>
    t.dita: Use <term keyref="blender.alias"/>.

- Right: a message that names the term. See rule 5, and in NOTES.md, "If the key has no text, and no title
  applies, it stays empty. That warns, unless it's a link or an image". With `c.pdf` for `c.dita` it does warn.
- Got: `Use <term href="c.dita" resolved-keyscope="kettle"/>.`, exit 0, and nothing on standard error.

**4. Empty links to a chapter with many topics take a minute, where a second would do.**

The map has `<topicref keys="api" href="c.dita">` around 40,000 `topicref`s, one to a line. Each of those
topics links back once, with `<xref keyref="api"/>`.
- Right: about a second. It takes 1.0 s if the links have their own text, and 0.9 s if the 40,000 stand
  beside the chapter and not inside it.
- Got: 68 s. 20,000 topics take 18 s, and 10,000 with ten links each take 38 s.

**5. A link to `#./id` inside a title ends up leading into the wrong topic.**

    <map><keydef keys="c" href="c.dita"/><topicref href="t.dita"/></map>

    c.dita: <topic id="c"><title>Cleaning <ph><xref href="#./f">fig</xref></ph></title>
              <body><fig id="f"/></body></topic>
    t.dita: <ph keyref="c"/><fig id="f"/>

- Right: it leads to `c.dita#c/f`. NOTES.md says that in a title, "`#./id` means the title's topic", and
  for a `conref` it does.
- Got: `<xref href="#./f">` inside `t`, where it means `t`'s figure, with no warning.

**6. An empty key reference in a `ditavalmeta` gets a whole topic.**

    <map>
      <keydef keys="c" href="c.dita"/>
      <topicgroup><ditavalref href="blender.ditaval">
        <ditavalmeta><navtitle><ph keyref="c"/></navtitle></ditavalmeta>
      </ditavalref></topicgroup>
    </map>

- Right: the `ph` gets the title of `c.dita`, as in a `topicmeta`. Only a `keydef` names that topic, so it
  isn't published.
- Got: `<ph href="c.dita"><topic id="c">…</topic></ph>`, with the topic's body, and no warning.

### For the owner to decide
I saw each of these. They follow the ticket or NOTES.md, or aren't ruled out, but could hurt a writer.
- **Half a title.** This is the open question in NOTES.md. Two filtered branches with no `keyscope` both
  define a key, and the title is `Cleaning the <ph product="kettle">kettle</ph><ph product="blender">blender</ph>`.
  The second branch's link reads "Cleaning the ", with no warning.
- **The wrong product's name.** The root has `<keydef keys="src" href="c.dita"/>`, and the kettle publishes
  it with `<topicref keys="c" keyref="src"/>`, as "Cleaning Kettle". The blender's `<xref keyref="kettle.c"/>`
  reads "Cleaning Blender", since the definition with the address is the root's.
- **A title that isn't the published one's.** Take bug 1, but with the `topicref` of `care` in the root
  scope. The only published copy starts with `k`, and the blender's link has the title of `b`.
- **A `navtitle` attribute isn't a key's text,** even with `locktitle="yes"`, so the topic's title is shown
  in its place. Should rule 15 cover it?
- **A link with only a `desc`, or an empty `linktext`,** isn't empty, so it gets no title and no warning.
- **One empty link can stop the manual.** The blender's `<xref keyref="kettle.c"/>` is an error if that
  title uses a kettle's `keydef` that has `product="kettle"`. So is a root topic's link to a title with a
  `conkeyref` that only the products define. Neither message names the link.
- **Broken links pass in silence:** `<xref href="gone.dita"/>`, `<xref keyref="c/no-such-id"/>`, a link with its
  own text whose key names a missing file, and a missing picture.
- **`<anchorkey keyref="c"/>` gets a title,** though DITA has it empty, and README.md says that anchors are
  passed on.
- **`<keydef keys="k" href="">` is a circular inclusion,** since the empty address means its own map.

## 2027-01-07, at 6b77d32
I looked where the review above didn't: the refusal of a `keydef`'s map together with filters, symbolic
links, `processing-role`, pushes, odd addresses and encodings, and maps that are included many times. I also
replaced, cut and removed topics during a run, which gave a whole manual or an error. About 19,000 random
manuals, with keys, scopes, borrowing and filters mixed, gave no panic or hang, printed no element with an
excluded mark, and were unchanged by an empty filter. I didn't try the bugs above again.

`blender.ditaval` is as above. These files are used below too:

    kettle.ditamap:  <map><keydef keys="warn" href="kw.dita"/><topicref href="t.dita"/></map>
    blender.ditamap: <map><keydef keys="warn" href="bw.dita"/><topicref href="t.dita"/></map>
    kw.dita:         <note id="w">HOT KETTLE</note>       (in the body of a topic with the id t)
    bw.dita:         <note id="w">SHARP BLENDER</note>    (likewise)
    t.dita:          <note conkeyref="warn/w"/>           (likewise)

### Bugs, worst first

**7. Filtered for the blender, the blender's chapter gets the kettle's warning, with no message.**

    <map>
      <keydef keys="km" href="kettle.ditamap"/>
      <mapref href="kettle.ditamap" keyscope="kettle" product="kettle"/>
      <mapref href="blender.ditamap" keyscope="blender" product="blender"/>
    </map>

    tmp/main --filter blender.ditaval root.ditamap

- Right: the refusal that the same manual gets with no filter, "the scope blender would get another map's
  …", or else SHARP BLENDER. See SPEC.md, and rule 7: "A `keydef` of a map that I include for one product
  never puts its warning in place of another's own." NOTES.md also says that excluded elements count as never
  written, which would allow this answer, but rule 7 is one that must always hold. A writer who always
  builds with a filter never sees the refusal.
- Got: HOT KETTLE under `resolved-keyscope="blender"`, exit 0, and nothing on standard error.
- It's the same if the kettle is included by `keyref="km"`, or if the filter is a `ditavalref` of the root map.

**8. So it does with no filter, if the `keydef` names the kettle's map through a symbolic link.**

Take the map of bug 7, write `href="current.ditamap"` on the `keydef`, and run
`ln -s kettle.ditamap current.ditamap`. Give no filter.
- Right: the same refusal, by rule 7. NOTES.md says that a file "counts as being where its link is", but this
  link is in the same folder, so it's the same map, and its addresses lead to the same files.
- Got: HOT KETTLE in the blender's chapter, exit 0, and nothing on standard error.
- It's the same through a linked folder, with `current/kettle.ditamap` on the `keydef` and `k2/kettle.ditamap`
  on the `mapref`, where `current` leads to `k2`.

**9. A link to one product's copy of a chapter names no copy, or the other product's.**

    <map>
      <keydef keys="src" href="c.dita"/>
      <topicgroup keyscope="kettle"><topicref keys="c" keyref="src"/></topicgroup>
      <topicgroup keyscope="blender"><topicref keys="c" keyref="src"/></topicgroup>
      <topicref href="links.dita"/>
    </map>

    links.dita: <xref keyref="kettle.c">k</xref><xref keyref="blender.c">b</xref>

- Right: the links have `resolved-keyscope="kettle"` and `"blender"`, like the two published copies. NOTES.md
  says, "A link to a topic gets `resolved-keyscope` if the key's definition is in a named scope."
- Got: `<xref href="c.dita">` for both, so nothing says which copy each means, and there's no warning.
- Now give the kettle `<topicref keys="c" href="c.dita"/>`, and the blender `<topicref keys="c" keyref="kettle.c"/>`.
  The blender has its own copy, but its `<xref keyref="c">` gets `resolved-keyscope="kettle"`, and so sends
  the reader to the kettle's warnings. "The wrong product's name", above, is the like case for titles.

**10. A `keydef` of a map publishes that map's chapters.**

The root map is `<map><keydef keys="km" href="kettle.ditamap"/></map>`, and `kettle.ditamap` starts with
`<map processing-role="normal">`.
- Right: no topic. NOTES.md says, "A `keydef` whose `href` is a map brings in that map's keys, and nothing else."
- Got: `t.dita`, with HOT KETTLE, inside the `keydef`, and no warning.
- It's the same for a `mapref` with `processing-role="resource-only"`, and if `normal` is on a `topicref` in
  that map. DITA lets the `topicref` have its way, so for that one it may be NOTES.md that should change.

**11. A push from an unpublished topic in UTF-16 is missed with no warning.**

    <map><topicref href="kw.dita"/><topicref href="p.dita" processing-role="resource-only"/></map>

    p.dita, saved as UTF-16: <note conaction="pushreplace" conref="kw.dita#t/w">NEW</note>

- Right: a warning, as there is if `p.dita` is in UTF-8 or Latin-1. NOTES.md says, "An unpublished topic that
  can't be searched for one warns too, unless it's missing."
- Got: the old note, exit 0, and nothing on standard error.

**12. Respelling spoils three kinds of address.** README.md says that a relative `href` is respelled "to work".
- `<xref href=" https://a.example/x" scope="external" format="html"/>`, with a space in front, should still
  lead to that page. It comes out as `" https:/a.example/x"`, with one slash, or as `"s/ https:/a.example/x"`
  from a topic in the folder `s`. There's no warning.
- `./` is how a relative address protects a name with a colon, so it has to stay. `<image href="./shot-12:30.png"/>`
  comes out as `shot-12:30.png`, which is a URL with the scheme `shot-12`, and there's no warning.
  `<topicref href="./a:b.dita"/>` is refused with "a:b.dita isn't a path", though the file is there.
- `<topicref href="50% off.dita"/>` works in a submap in the folder `docs`, so it should in any other. In
  `my docs` it's refused with "can't read my%20docs/50% off.dita", and likewise in `Küche`.

### For the owner to decide
I saw each of these. They follow README.md, NOTES.md or a test, or aren't ruled out, but could hurt a writer.
All exit with 0 and give no warning, unless they say otherwise.
- **`dvrKeyscopePrefix` starts no scope.** In DITA 1.3 it gives a filtered branch a scope if that has none.
  Include `kettle.ditamap` and `blender.ditamap` that way, each with its own `ditavalref`, and the blender's
  chapter says HOT KETTLE. README.md leaves out "renaming by `ditavalmeta`", but this is more than a name.
  Should it be refused?
- **A map of keys drops out for what it inherits.** Inside `<topicgroup scope="external" format="html">`,
  `<mapref href="keys.ditamap" processing-role="resource-only"/>` defines nothing, so a `conkeyref` takes its
  fallback, which may be another product's warning. A test asks for the silence, but rule 8 says "never".
- **A chapter drops out** if it's inside a `topicref` with `scope="peer"`. So does
  `<topicref keyref="k" href="a.dita"/>` if `k` has only text, and an `image` with its own `alt` loses its
  `href` that way.
- **A filter that's mistyped excludes nothing.** `val="kettle toaster"` keeps even `product="kettle toaster"`.
  An element whose `product` is a default in its file's own DOCTYPE is kept too.
- **A linked folder changes what `../` means.** With `m/topics` a link to `lib/topics`, a topic's
  `conref="../w.dita#t/w"` borrows from `m/w.dita`, where the system would open `lib/w.dita`. A linked root map
  goes the other way, and takes its topics from beside the real file.
- **One common map, linked into each product's folder, is refused** with "this branch's filter excludes the
  definition that wins", if each `mapref` has its `product` and each chapter its `ditavalref`. See rule 14.
- **A range whose first element is excluded loses the borrower's id,** so a link to the borrower leads nowhere.
- **Only `href` is respelled.** An `object`'s `data` and an SVG's `xlink:href` break if the topic is in a
  subfolder, and an SVG's `<use href="#i"/>` becomes `s/t.dita#i`.
- **`<topicsubject keyref="s"/>` publishes its subject's topic,** though it only classifies a chapter.
- **A key's text lands in odd places.** A specialized image, known only by its `class`, gets bare text with no
  `alt` around it. An `image` with an `alt` attribute gets the key's `alt` element as well. A processing
  instruction in an otherwise empty element is dropped.
- **Some large manuals are slow.** 4,000 submaps that each include one map of 50 keys, and have ten topics that
  use them all, take 37 s, against 4 s if only the root includes it. 20,000 scopes with one name, each using
  a key by that name, take 84 s. Twenty maps of keys that each include all the earlier ones print 89 MB,
  which doubles with each further map.
