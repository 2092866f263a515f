// Compares what a link shows with a slow model that's written from the rules for titles.
import /src/manuals { linktext_key, show_document, topic }
import /src/resolver { Outcome }

// The scope inner is inside a. Only a and b define the key name.
table Scope | prefix: Str | product: Str {
  root      | ""          | ""
  a         | "a."        | "A"
  inner     | "a.inner."  | "A"
  b         | "b."        | "B"
}

fn Scope.is_within(self, outer: Scope) -> Bool { @prefix.starts_with(outer.prefix) }

// The file d.dita has the topics 0 and 2, and 1 is inside 0.
table Address | attributes: Str                  | topic: Int? {
  absent      | ""                               | none
  file        | " href='d.dita'"                 | 0
  first       | " href='d.dita#t0'"              | 0
  nested      | " href='d.dita#t1'"              | 1
  second      | " href='d.dita#t2'"              | 2
  unknown     | " href='d.dita#t3'"              | none
  figure      | " href='d.dita#t0/f'"            | none
  peer        | " href='d.dita#t2' scope='peer'" | none
}

// The key's text goes in place of the @.
table Metadata | markup: Str {
  absent       | ""
  blank        | "<topicmeta><linktext/></topicmeta>"
  linktext     | "<topicmeta><linktext>@</linktext></topicmeta>"
  keyword      | "<topicmeta><keywords><keyword>@</keyword></keywords></topicmeta>"
}

// Each definition may be defined by the next one, and the link uses the first.
type Definition { scope: Scope, address: Address, metadata: Metadata, is_alias: Bool }
type Element = xref | link | term

type Manual {
  definitions: [Definition; 3],
  has_title: [Bool; 3],
  user: Scope,
  element: Element,
  has_own_text: Bool,
}

fn Manual.keyref(self, at: Int) -> Text { " keyref='{@definitions[at].scope.prefix}k{at}'" }

fn Manual.scope_content(self, scope: Scope) -> Text {
  var content: Text = if scope == @user { "<topicref href='a.dita'/>" } else { "" }
  for at, definition in @definitions {
    if definition.scope != scope { continue }
    keyref = if definition.is_alias and at + 1 < @definitions.size { @keyref(at + 1) } else { "" }
    metadata = definition.metadata.markup.replace("@", "key {at}")
    content.add("<keydef keys='k{at}'{definition.address.attributes}{keyref}>{metadata}</keydef>")
  }

  if scope is :a | :b { content.add(linktext_key("name", scope.product)) }

  content
}

fn Manual.flatten(self) -> Outcome {
  titles = List.filled_by(3, n => if @has_title[n] {
    "<title>title {n}<ph keyref='name'/></title>"
  } else {
    ""
  })

  first = "<topic id='t0'>{titles[0]}<body><fig id='f'><title>figure</title></fig></body>"
    + "<topic id='t1'>{titles[1]}</topic></topic>"
  inner = "<part keyscope='inner'>{@scope_content(:inner)}</part>"
  map = "{@scope_content(:root)}<part keyscope='a'>{@scope_content(:a)}{inner}</part>"
    + "<part keyscope='b'>{@scope_content(:b)}</part>"
  own = if @has_own_text { "own" } else { "" }
  manuals.flatten(map, [
    ("a.dita", topic("<{@element}{@keyref(0)}>{own}</{@element}>")),
    ("d.dita", "<dita>{first}<topic id='t2'>{titles[2]}</topic></dita>"),
  ])
}

fn Manual.model_text(self) -> Text {
  if @has_own_text { return "own" }
  var count = 1
  while count < @definitions.size and @definitions[count - 1].is_alias { count += 1 }
  last = @definitions[count - 1]
  for at, definition in @definitions[..count] {
    if definition.metadata is :linktext | :keyword { return "key {at}" }

    // Where no title could apply, even a blank text has the last word.
    could_apply = last.address.topic is not none or last.address == :unknown
    if definition.metadata == :blank and not could_apply { return "" }
  }

  number = last.address.topic else return ""
  scope = if @user.is_within(last.scope) { @user } else { last.scope }
  if @has_title[number] { "title {number}{scope.product}" } else { "" }
}

test "a link shows its own text, or else its key's, or else the title of its own topic" (
  manual: Manual,
) {
  // Most drawn manuals have some text, so each is tried without any too.
  var bare = Manual { ..manual, has_own_text: false }
  for edit definition in bare.definitions { definition.metadata = :absent }

  tried = each(manual, Manual { ..manual, has_own_text: false }, bare)
  shown = show_document(tried.flatten()) else panic("there's no error")
  expect manuals.without_tags(shown) == tried.model_text()
}
