# Reviews

## 2027-01-07, at 2c07dce
I ran the built program on hand-made manuals, mostly for titles: keys that are defined by keys, other
scopes, filtered branches, specialized elements, odd spaces, a topic that links to itself, cycles through
borrowed topics, a file that's cut short, a folder and a device as a topic, and a map behind an excluded
definition. I also tried the limits on depth, 40,000 topics, and the output as input. Nothing panicked or
hung. I didn't try symbolic links, or a file that changes during a run.

Below, `t.dita` is a topic whose body has the text given, and `blender.ditaval` is
`<val><prop att="product" val="kettle" action="exclude"/></val>`.

### Bugs, worst first

**1. A link to the kettle's chapter shows the title of the blender's topic, with no warning.**

    <map>
      <topicgroup keyscope="kettle"><topicref keys="care" href="care.dita"/></topicgroup>
      <topicgroup keyscope="blender"><ditavalref href="blender.ditaval"/><topicref href="t.dita"/></topicgroup>
    </map>

    care.dita: <dita>
                 <topic id="k" product="kettle"><title>Descaling the kettle</title></topic>
                 <topic id="b" product="blender"><title>Sharpening the blades</title></topic>
               </dita>
    t.dita:    <xref keyref="kettle.care"/>

- Right: the link leads to `k`, which the blender's filter excludes, so it stays empty and warns. That's
  what happens if the kettle has a `ditavalref` too. See rule 16, and in NOTES.md, "If the definition with
  the address is in a scope or a branch that the element isn't in, only that definition's filters choose
  which topic the address means."
- Got: `<xref href="care.dita" resolved-keyscope="kettle">Sharpening the blades</xref>`, and exit 0.
- It's the same if both topics have the id `care` and the address is `care.dita#care`. Then the kettle's
  chapter doesn't even have the topic whose title is shown.

**2. A title replaces a key's text that's written as a kind of keyword, with no warning.**

    <map>
      <keydef keys="cmd" href="c.dita">
        <topicmeta><keywords><cmdname>descale</cmdname></keywords></topicmeta>
      </keydef>
      <topicref href="t.dita"/>
    </map>

    c.dita: <topic id="c"><title>Removing limescale</title></topic>
    t.dita: Type <cmdname keyref="cmd"/>.

- Right: "Type descale.", by rule 15. In DITA 1.3 a `cmdname` is a `keyword`, and may stand in `keywords`.
  README.md doesn't list that as left out. At the least there should be a warning, as there is if the
  key has no `href`.
- Got: `Type <cmdname href="c.dita">Removing limescale</cmdname>.`, and exit 0. It's the same with
  `class="+ topic/keyword sw-d/cmdname "` on the definition's `cmdname`.

**3. A term is left empty with no warning.**

    <map>
      <topicgroup keyscope="kettle" product="kettle"><keydef keys="c" href="c.dita"/></topicgroup>
      <topicgroup keyscope="blender">
        <ditavalref href="blender.ditaval"/><keydef keys="alias" keyref="kettle.c"/>
      </topicgroup>
      <topicref href="t.dita"/>
    </map>

    c.dita: <topic id="c"><title>Cleaning</title></topic>
    t.dita: Use <term keyref="blender.alias"/>.

- Right: a message that names the term. See rule 5, and in NOTES.md, "If the key has no text, and no title
  applies, it stays empty. That warns, unless it's a link or an image". With `c.pdf` for `c.dita` it does warn.
- Got: `Use <term href="c.dita" resolved-keyscope="kettle"/>.`, exit 0, and nothing on standard error.

**4. Empty links to a chapter with many topics take a minute, where a second would do.**

The map has `<topicref keys="api" href="c.dita">` around 40,000 `topicref`s, one to a line. Each of those
topics links back once, with `<xref keyref="api"/>`.
- Right: about a second. It takes 1.0 s if the links have their own text, and 0.9 s if the 40,000 stand
  beside the chapter and not inside it.
- Got: 68 s. 20,000 topics take 18 s, and 10,000 with ten links each take 38 s.

**5. A link to `#./id` inside a title ends up leading into the wrong topic.**

    <map><keydef keys="c" href="c.dita"/><topicref href="t.dita"/></map>

    c.dita: <topic id="c"><title>Cleaning <ph><xref href="#./f">fig</xref></ph></title>
              <body><fig id="f"/></body></topic>
    t.dita: <ph keyref="c"/><fig id="f"/>

- Right: it leads to `c.dita#c/f`. NOTES.md says that in a title, "`#./id` means the title's topic", and
  for a `conref` it does.
- Got: `<xref href="#./f">` inside `t`, where it means `t`'s figure, with no warning.

**6. An empty key reference in a `ditavalmeta` gets a whole topic.**

    <map>
      <keydef keys="c" href="c.dita"/>
      <topicgroup><ditavalref href="blender.ditaval">
        <ditavalmeta><navtitle><ph keyref="c"/></navtitle></ditavalmeta>
      </ditavalref></topicgroup>
    </map>

- Right: the `ph` gets the title of `c.dita`, as in a `topicmeta`. Only a `keydef` names that topic, so it
  isn't published.
- Got: `<ph href="c.dita"><topic id="c">…</topic></ph>`, with the topic's body, and no warning.

### For the owner to decide
I saw each of these. They follow the ticket or NOTES.md, or aren't ruled out, but could hurt a writer.
- **Half a title.** This is the open question in NOTES.md. Two filtered branches with no `keyscope` both
  define a key, and the title is `Cleaning the <ph product="kettle">kettle</ph><ph product="blender">blender</ph>`.
  The second branch's link reads "Cleaning the ", with no warning.
- **The wrong product's name.** The root has `<keydef keys="src" href="c.dita"/>`, and the kettle publishes
  it with `<topicref keys="c" keyref="src"/>`, as "Cleaning Kettle". The blender's `<xref keyref="kettle.c"/>`
  reads "Cleaning Blender", since the definition with the address is the root's.
- **A title that isn't the published one's.** Take bug 1, but with the `topicref` of `care` in the root
  scope. The only published copy starts with `k`, and the blender's link has the title of `b`.
- **A `navtitle` attribute isn't a key's text,** even with `locktitle="yes"`, so the topic's title is shown
  in its place. Should rule 15 cover it?
- **A link with only a `desc`, or an empty `linktext`,** isn't empty, so it gets no title and no warning.
- **One empty link can stop the manual.** The blender's `<xref keyref="kettle.c"/>` is an error if that
  title uses a kettle's `keydef` that has `product="kettle"`. So is a root topic's link to a title with a
  `conkeyref` that only the products define. Neither message names the link.
- **Broken links pass in silence:** `<xref href="gone.dita"/>`, `<xref keyref="c/no-such-id"/>`, a link with its
  own text whose key names a missing file, and a missing picture.
- **`<anchorkey keyref="c"/>` gets a title,** though DITA has it empty, and README.md says that anchors are
  passed on.
- **`<keydef keys="k" href="">` is a circular inclusion,** since the empty address means its own map.
