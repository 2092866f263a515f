// Generated references to local DITA, under elements that pass down a format or a scope.
import /src/manuals { show, topic }

table Format | markup: Str {
  unstated   | ""
  blank      | " format=''"
  pdf        | " format='pdf'"
  html       | " format='HTML'"
}

table Scope | markup: Str {
  unstated  | ""
  local     | " scope='local'"
  external  | " scope='external'"
  peer      | " scope='peer'"
}

table Form    | element: Str | address: Str {
  topic       | "topicref"   | "one.dita"
  topic_by_id | "topicref"   | "one.dita#t"
  map         | "topicref"   | "one.ditamap"
  mapref      | "mapref"     | "one.ditamap#b"
}

type Stated { format: Format = :unstated, scope: Scope = :unstated }
type Way = href | key | alias | key_with_fallback

type Reference {
  form: Form,
  way: Way,
  own: Stated,
  around: Stated,
  on_key: Stated,
  around_key: Stated,
}

fn Stated.markup(self) -> Text { @format.markup + @scope.markup }

// Returns what an element says once the writer has put a warning's attributes on it.
fn Stated.amended(self, advice: Str) -> Text {
  format = if advice.contains("format=") { "" } else { @format.markup }
  scope = if advice.contains("scope=") { "" } else { @scope.markup }
  "{format}{scope} {advice}"
}

fn Reference.flatten(self, own_advice: Str = "", key_advice: Str = "") -> Text {
  target = match @way {
    :href => "href='{@form.address}'"
    :key => "keyref='k'"
    :alias => "keyref='alias'"
    :key_with_fallback => "keyref='k' href='other.html'"
  }

  map = """
    <part{@around_key.markup()}><keydef keys='k' href='{@form.address}'{@on_key.amended(key_advice)}/></part>
    <keydef keys='alias' keyref='k'/>
    <part{@around.markup()}><part><{@form.element} {target}{@own.amended(own_advice)}/></part></part>
    """
  show(manuals.flatten(map, [
    ("one.dita", topic("published")),
    ("one.ditamap", "<map><topicref id='b' href='one.dita'/></map>"),
  ]))
}

// Returns what an element passes down, less what could keep a local file out by accident.
fn harmless(around: Stated) -> Stated {
  Stated { scope: if around.scope == :external { :unstated } else { around.scope } }
}

test "a reference warns exactly if it's left out for what it inherits, and the advice works" (
  reference: Reference,
) {
  shown = reference.flatten()
  freed = Reference {
    ..reference,
    around: harmless(reference.around),
    around_key: harmless(reference.around_key),
  }

  if shown == "published" { return }
  if freed.flatten() != "published" {
    expect shown == ""
    return
  }

  expect shown.starts_with("root.ditamap:3: warning: <{reference.form.element} ")
  (advice, some(place)) =
    (shown.cut_text(" write ").1 else "").cut_text(" on ") else panic("the warning has no advice")
  if place == "this reference" {
    expect reference.flatten(own_advice: advice) == "published"
  } else {
    expect place == "root.ditamap:1 <keydef keys='k'>"
    expect reference.flatten(key_advice: advice) == "published"
  }
}
