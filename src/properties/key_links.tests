// Generated manuals in which a link's key is defined by keys, and any of those may publish the
// topic. What's right is read from the output, where each copy is inside its own definition.
import /src/manuals { linktext_key, show_document, topic }
import /src/resolver { Outcome }

// Only the products define the key name, and each may have a filter.
table Scope | prefix: Str {
  root      | ""
  kettle    | "kettle."
  blender   | "blender."
}

// A definition's attributes go in place of the @. Its name is the same however it's written.
table Writing   | markup: Str {
  published     | "<DEF@/>"
  resource_only | "<DEF@ processing-role='resource-only'/>"
  under_keydef  | "<keydef><DEF@/></keydef>"
  turned_normal | "<keydef><DEF@ processing-role='normal'/></keydef>"
  in_reltable   | "<reltable><DEF@/></reltable>"
  under_pdf     | "<part format='pdf'><DEF@/></part>"
  under_peer    | "<part scope='peer'><DEF@/></part>"
  with_fallback | "<DEF@ href='c.pdf' format='pdf'/>"
}

type Definition { scope: Scope, writing: Writing }

type Manual {
  aliases: [Definition; 2],
  last: Scope,
  is_last_published: Bool,
  user: Scope,
  has_filters: Bool,
}

fn Manual.scope_content(self, scope: Scope) -> Text {
  scopes = @aliases.map(alias => alias.scope) + [@last]
  var content: Text = if scope == @user { "<topicref href='a.dita'/>" } else { "" }

  for at, alias in @aliases {
    if alias.scope != scope { continue }
    attributes = " keys='k{at}' keyref='{scopes[at + 1].prefix}k{at + 1}'"
    content.add(alias.writing.markup.replace("DEF", "def{at}").replace("@", attributes))
  }

  if scope == @last {
    role = if @is_last_published { "normal" } else { "resource-only" }
    content.add("<def2 keys='k2' href='c.dita' processing-role='{role}'/>")
  }

  if scope == :root { return content }
  name = linktext_key("name", "{scope}")
  filter = if @has_filters { "<ditavalref href='{scope}.ditaval'/>" } else { "" }
  "<part keyscope='{scope}'>{filter}{name}{content}</part>"
}

fn Manual.flatten(self) -> Outcome {
  title = "Care <ph keyref='name'/><ph product='kettle'>K</ph><ph product='blender'>B</ph>"
  manuals.flatten(Scope.all.map(scope => @scope_content(scope)).join(""), [
    ("a.dita", topic("<xref keyref='{@aliases[0].scope.prefix}k0'/>")),
    ("c.dita", "<topic id='c'><title>{title}</title></topic>"),
  ])
}

test "a link names the first copy that's published on its key's way, and has its title" (
  manual: Manual,
) {
  outcome = manual.flatten()
  scopes = manual.aliases.map(alias => alias.scope) + [manual.last]
  copies = List.filled_by(3, at => {
    manuals.without_tags(show_document(outcome, "def{at}") else panic("there's no error"))
  })

  first = copies.find_where(title => not title.is_empty())

  scope = scopes[first else 2]
  mark: Text = if scope == :root { "" } else { " resolved-keyscope='{scope}'" }
  link = show_document(outcome) else panic("there's no error")
  expect link.starts_with("<xref href='c.dita'{mark}>")

  // A product's link fills in a root chapter's title for itself, and filters another product's.
  is_alike =
    manual.user == :root or manual.user == scope or (scope != :root and not manual.has_filters)
  is_direct =
    not manual.has_filters or scopes[..first else 0].all(each => each == :root or each == scope)
  if first is some(at) and is_alike and is_direct {
    expect manuals.without_tags(link) == copies[at]
  }
}
