# Notes

## Rules that must always hold
README.md lists the known exceptions, under Known limits.

1. The right definition wins: an enclosing scope beats an inner one, and within a scope the
   shallowest map wins, then document order.
2. One product's warning never lands in another's chapter. A topic is resolved separately for each
   scope that uses it. A `keydef` of a map that I include for one product never puts its warning in place
   of another's own, however I filter the manual or name the map.
3. A circular inclusion never hangs the run, and is reported with every file and element in its chain.
   Past the limit on depth, it's an error with no chain. Harmless repeated reuse passes.
4. Nothing goes missing silently. If borrowed content can't be filled in, I'm told where, and I get
   no half-finished manual. A local .dita or .ditamap file never drops out in silence because of an
   inherited `format` or `scope="external"`.
5. My text comes out as I wrote it, and my files are never changed. A title never replaces text that I
   wrote, in the element or in its key's definition.
6. A link into another manual never needs that manual's files.
7. Text that a filter excludes never appears in what it filters, whether written there, borrowed or
   given by a key. Nor does a filtered branch get text, borrowed content, a picture or a chapter through a
   definition that its filter excludes, whether the mark is on the definition or on a reference that
   brought it. But including one common map for several products is never, alone, a reason to refuse its
   keys.
8. A branch's filter never applies to another branch's copy of the same topic or map, apart from the
   text of a key that the first branch defines.
9. A filter that excludes nothing changes nothing, apart from the refusals in the rules on filtering below.
10. An element shows the title of the topic that it leads to, and never another topic's. A link to another
    product's chapter never shows half of its title in silence.
11. A link by a key whose definition publishes a chapter leads to that copy.

## Other rules
Keys
- A qualified key such as `a.k` ranks as if it were defined where the scope `a` begins. If one scope
  gives the same qualified name twice, the shallower definition wins, and then the earlier.
- A `keyscope` on a mapref and one on its map name a single scope.
- A topic is resolved for the scope of its topicref, even if a key from another scope names it.
- In a part of a map that's reached by `keyref` or `conkeyref`, a `keyscope` is an error, though the
  referring element's own does count. A key there warns and defines nothing, so another definition may win.
- A key's text uses the keys of the scope that defines it, so a key in the root map can't build its
  text from keys that only the products define.
- An undefined `keyref` warns, and the element keeps its own `href` and text. An undefined `conkeyref`
  with no `conref` to fall back on is an error.
- A reference to a branch of a map gets only the keys, scopes and `ditavalref`s in that branch.
- An empty element takes its key's first keyword, term, linktext or navtitle, in that order. Links
  and images prefer the linktext. If the key has no text, and no title applies, it stays empty. That
  warns, unless it's a link or an image that gets an `href`.
- Every element directly in `keywords` counts as a keyword, unless its name or its `class` makes it a term
  or an indexterm. An `abbreviated-form` is a term.
- A resolved `keyref` is removed, and the key's `href` replaces the element's, even if it has none.
- A link to a topic leads to the copy of the first definition on its key's way that publishes the topic,
  or else to that of the definition with the address. It gets `resolved-keyscope` if that one is in a
  named scope. A definition whose filter excludes the topic doesn't publish it.
- A `keyref` with an element's id, whose key is peer or external, trusts the id that the key's `href`
  gives for a DITA topic, and reads no file. Otherwise it takes the id from the file, and if it can't,
  it links to the `href` as it is, and warns. A `conkeyref` needs the file, and so does a local key.

A keydef that names a map
- A `keydef` whose `href` is a map brings in that map's keys, and nothing else. A manual is refused if
  that would give one product's keys to another. So it's an error for a chapter to use one of them,
  by a plain or a qualified name, if the chapter is outside every scope that the manual includes that
  map in, and
  - the manual includes that map, or a branch of it, and a different definition of the chapter's own
    would otherwise win, or
  - the key beats a definition of the chapter's own that's reached through a key, or
  - the chapter's scope and the map's are both inside the `keydef`'s.
- What another `keydef` brings is a chapter's own only if that map is included around the chapter, or
  isn't included at all and is named from another map or scope, as in a product's own map.
- A chapter in the root scope with no definition of its own may use a product's key. A map that's
  included with no `keyscope` serves all of the scope that it's in.
- For this refusal, two paths name one map if, with links followed, both their files and their folders
  are the same.
- For this refusal alone, an excluded reference still includes its map, even from inside an excluded map,
  and an excluded `keydef` may say which map a reference includes. That never lifts a refusal. An excluded
  map that can't be read includes nothing, and gives no message.
- An excluded map with no `keyscope` stays common to its scope if it has only keys, as it is unfiltered. One
  with chapters is another product's, so its `keydef` is refused if it would displace a chapter's own
  definition.
- The refusal also says to give the other product a `keyscope`, if moving the `keydef` isn't enough.

Titles
- An empty element whose key gives no text, and leads to a local DITA topic, takes the content of that
  topic's `title` or `glossterm`, published or not. An address with no id means the file's first topic.
  An image takes no title, nor does a `keyref` or an address that names an element inside a topic.
- Where a title could apply, a blank keyword, term, linktext or navtitle gives way to the key's next one,
  and then to the title.
- In these rules, the first definition on the way that publishes the topic counts as the one with the
  address. The filters of those past it don't apply to the title, but an excluded one still gives none.
- Keys and borrowed content in a title use the element's scope. If the definition with the address is
  neither in that scope nor around it, they use the definition's. `#./id` means the title's topic.
- If the topic can't be read or found, is excluded, or has no title or a blank one, the element stays
  empty, and a warning names it and the file.
- A topic that borrows another has the title that it borrows. If that, or anything in a title, can't be
  borrowed, it's an error. A title that needs itself is a circular inclusion.
- The element gains no attribute from a title, except to declare a namespace that its markup uses.
- For filters, a title counts as its key's text. If the definition with the address is in a scope or a
  branch that the element isn't in, only that definition's filters choose which topic the address means.

Borrowing
- Borrowed content uses the borrower's keys. So `conkeyref="b.warnings/hot"`, written in scope `a`,
  borrows b's warning, but a product name inside that warning is a's.
- The borrower's name and attributes win, and its own content is dropped. An id in that dropped content
  can still be borrowed.
- Borrowing another type of element warns, unless a `class` attribute shows it's a specialization.
- Ids inside borrowed content are kept, so they can repeat. An address finds the first kept element
  with its id, and sees only ids that are written in the file, not borrowed ones.
- An element that's borrowed again inside itself isn't circular if the `href` or `keyref` that led
  there isn't followed again, as when the borrower replaces it, or is in a relationship table.
- A `conrefend` with no `conref` or `conkeyref` is an error.
- `conref="#./id"` means the borrowing topic, or the topic that it's written in if that has no such id.

Filtering
- A filter judges `audience`, `platform`, `product`, `otherprops`, `props`, `deliveryTarget`, and any
  other attribute that it names. Each value takes the action of the `prop` with its `att` and `val`, else
  with only its `att`, else with neither. An element goes, with all that's inside it in its file, if
  one filter excludes all the values of one attribute. `-dita-use-conref-target` isn't a value of its own.
- A bad filter and an excluded root map are refused.
- A grouped value, like `product="small(kettle)"`, is refused on an element that a filter has to judge. Any
  value with a parenthesis is a group. It isn't refused in content that the manual doesn't use, or on an
  element that's excluded anyway, by another attribute, filter or element around it. On a reference
  outside a branch, it's refused if that brought the winning definition, or what would win in its place.
- Where an address finds only excluded content, a range loses just those elements, and a link stays as it
  is. A reference stays without its topic or map, and warns, even if it's a `keydef` of a map. A `<dita>`
  file whose topics are all excluded counts as excluded.
- A borrower of only excluded content is left out, and warns if it has its own value for a filtering
  attribute. It gives no key text, and doesn't stop its parent from being empty, but an address can find
  it by its id.
- A key's text, or its topic's title, has to pass the filters of its user, its definition, and each
  definition on the way. Each of those branches judges the later definitions by itself.
- If the definition with the text, or with a title's address, is in a scope or a branch that the element
  isn't in, and the element shows less of the text or the title than the definition's filters keep, it
  warns. So it does for a definition that only passes the key on, if that's in another filtered branch.

Filtering a branch
- A `ditavalref` counts if the filters outside it keep it, and isn't judged by its own. Two kept ones in
  one element are refused. With no `href` it adds no filter. Its `keyref` is never used for one, which warns.
- A `ditavalref` may be borrowed with its parent, or by its own `conref`. One that comes too late to
  filter, by `conkeyref` or in another element's range, is an error. One in a borrower's dropped content
  filters nothing, and warns.
- `dvrKeyscopePrefix` and `dvrKeyscopeSuffix` start no scope and rename none. A kept `ditavalref` in which one
  isn't blank is an error, unless its parent is the root map or starts a scope. The `keyscope` may be on the
  parent, on the reference if the parent is a map, or on what the parent refers to if it has no other
  branch inside it.
- A branch's filter doesn't judge the elements around the branch, unless it's asked about something
  outside the branch that's inside them, such as a definition or borrowed content. The same goes for the
  references that brought the branch. Another copy of the same written branch isn't outside it.
- A definition outside a branch wins there, whatever the branch's filter makes of it. That filter excludes it
  if it excludes the definition, any reference that brought it, at any depth, or an element around one of
  those. A `keydef` of a map counts as a reference, and so does a `conref` in a map.
- A definition isn't excluded if the same written one would win anyway, counting only those that all of
  the branch's filters keep. The keys that it's made from are then judged from that copy's scope, though
  the answer is still the first copy's. Borrowers of one definition count as that one, unless they have
  their own `keys`, `href`, `keyref`, `scope` or `format`.
- Using an outside definition that the branch's filter excludes isn't an error if the use only points, and
  its key, or one that led to it through other definitions, was named with a dot. Then it gives its
  address, but no title and no text, not even that of a key that it's defined by. So an empty link gets the
  address and stays empty, with no message.
- What only points is the `keyref` of an element named `xref` or `link`, whatever its `class`, and of a
  map's reference that's resource-only or in a relationship table. A resource-only reference or a
  `keydef` that would bring in a map does more than point, whatever is in that map.

What's published and reported
- A topic isn't put in the output for a reference that's resource-only, in a relationship table,
  external, peer, or in another format. Without `format`, a topic's name ends in .dita or .xml, or
  has no extension, and a map's ends in .ditamap. A blank `format` counts as none.
- A reference to a path that ends in .dita or .ditamap warns if it would be published but for a `format`
  or a `scope="external"` that it, or its key's definition, inherits. The warning says what to write on
  the reference, or on the definition if that has the last word. A `format` or a `scope` beside both a
  `keyref` and an `href` is only for the fallback, so it doesn't count while the key is defined.
- Only an http, https, ftp or mailto address is external without `scope` saying so. Any other URL of a
  topic or a map that's part of the manual, even a `file:` one, is an error.
- Unused files aren't checked, so a cycle in an unused topic passes. Nor is any other content that the
  manual doesn't use, except that a `conaction` warns from anywhere in a file that's borrowed from, or
  in a local topic or map that a map names, published or not. An unpublished topic that can't be
  searched for one warns too, unless it's missing.
- If the maps have errors, topics aren't checked until those are mended.
- A cycle is reported once. Where cycles overlap, or one goes through an element twice, mending one
  may bring another to light.
- A root map that's a symbolic link is read from the place that it leads to. Any other file counts as
  being where its link is, unless its path comes back to a folder that it has already been through.
