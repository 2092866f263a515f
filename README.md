# ditaflat

Reads an OASIS DITA 1.3 root map, fills in all reused content through scoped keys, and prints the
manual as one XML document. It's written in Stet.

    stet build                                  # writes tmp/main
    tmp/main example/manual.ditamap > tmp/flat.xml
    tmp/main example/circular.ditamap

The output is the root map, with each submap and topic inside the element that refers to it. A topic
that's used under two scopes appears twice, resolved for each:

    <topicref href="cleaning.dita" resolved-keyscope="kettle"><task id="cleaning">
      <title>Cleaning your <keyword>Acme Kettle</keyword></title>

Every `href` is respelled to work from the root map's folder. Problems go to standard error, and a
circular inclusion comes with its whole chain:

    example/circular.dita:5: error: circular inclusion
      example/circular.dita:5 <div conref="#t/power"> leads to example/circular.dita:7 <div id="power">
      example/circular.dita:8 <div conkeyref="safety/heat"> leads to example/circular.dita:4 <div id="heat">
        through example/circular.ditamap:2 <keydef keys="safety">
      reached from example/circular.ditamap:3 <topicref href="circular.dita">

| Exit code | Meaning |
|-|-|
| 0 | The manual was printed, perhaps with warnings. |
| 1 | The manual has errors, and nothing was printed. |
| 2 | The command line is wrong, or the root map can't be read as a map. |
| 3 | The output couldn't be written. |

## What's covered
- Maps, bookmaps, submaps, branches of maps (`sub.ditamap#id`), nested topics and `<dita>` files.
- `keys` and `keyscope`, with several names each, qualified names such as `kettle.product`, and keys
  that are defined by other keys.
- `conref`, `conkeyref` and `conrefend` in topics and maps, with `#./id` and
  `-dita-use-conref-target`.
- `keyref` for text, links, images, topics and submaps.

## What's left out
- Filtering and flagging. Attributes such as `product` are passed on, and a `ditavalref` warns.
- Pushing content with `conaction`, which warns.
- Keys in other deliverables (`scope="peer"` maps), which count as undefined.
- `chunk`, `copy-to`, `coderef` and its kin, anchors, the cascade of metadata into topics, links
  from relationship tables, and link text from a target's title. Their markup is passed on.
- DTDs and schemas, so there's no validation, and no entity but XML's own and `&nbsp;`.
- Any encoding but UTF-8. Comments are dropped.
- Deep nesting: a file can nest 1,000 elements, and reuse can go 2,000 levels deep, counting both
  elements and references. More is an error.

NOTES.md has the finer rules, and the open questions.

## What's proved, and what's tested
Proved, in src/keys.stet, src/trail.stet and src/resolver.stet:
- Among the definitions that were collected, a key is found if the reference's scope or one around
  it defines it. An enclosing scope beats an inner one, then the shallowest map wins, then document
  order.
- A key name with no dot never gets its definition from a sibling scope or an inner one.
- The check for cycles refuses a reference exactly when it leads to something that it's already
  inside, and its chain has every step since then.
- Once an error is on record, no document is returned.

Only tested:
- Collecting the scopes and definitions from the maps, finding and ranking qualified names, and
  resolving a topic for each scope. These are compared with a slow model on generated manuals.
- That every reference goes through the check for cycles, and the wording of the report. Generated
  graphs of reuse are compared with a model too.
- Reading and writing XML, addresses, attributes, ranges and key text.

That the program changes no file is enforced as it runs. It reads any file that a map or a topic
names, wherever that is, so look over a stranger's manual before you publish its output.
