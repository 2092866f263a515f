// Borrowing an element has to be just like writing it out, whatever its surroundings make of it.
import /src/manuals { show, topic }

// The maps are 0.ditamap to 2.ditamap. The manual starts at the first.
type MapNumber = Int where 0 <= it < 3

table Setting | attribute: Str {
  unset       | ""
  local       | " scope='local'"
  peer        | " scope='peer'"
  html        | " format='html'"
}

table Surroundings | before: Str                   | after: Str {
  bare             | ""                            | ""
  peer_group       | "<topicgroup scope='peer'>"   | "</topicgroup>"
  relationships    | "<reltable><relrow><relcell>" | "</relcell></relrow></reltable>"
}

// A mapref, or a part that holds one, which stands in one map and names another.
type Reference {
  from: MapNumber,
  to: MapNumber,
  is_in_part: Bool,
  setting: Setting,
  surroundings: Surroundings,
}

type References = List<Reference> where it.size <= 8

fn Reference.written_out(self, attributes: Str) -> Text {
  href = "href='{@to}.ditamap'"
  if @is_in_part {
    "<part{attributes}><mapref {href}/></part>"
  } else {
    "<mapref{attributes} {href}/>"
  }
}

fn Reference.lender_id(self) -> Text { "to{@to}-{@is_in_part}" }

fn Reference.borrowed(self) -> Text {
  name = if @is_in_part { "part" } else { "mapref" }
  "<{name}{@setting.attribute} conref='lib.ditamap#{@lender_id()}'/>"
}

// Returns the numbers of the maps as they're published, or none if the manual is circular.
fn published(references: [Reference], markup: fn(Reference) -> Text) -> Text? {
  lenders = references.map(each => each.written_out(" id='{each.lender_id()}'"))
  var files: List<(Text, Text)> = [("lib.ditamap", "<map>{lenders.join("")}</map>")]
  for number in 0..3 {
    inside = references
      .filter(each => each.from == number)
      .map(each => "{each.surroundings.before}{markup(each)}{each.surroundings.after}")
    files.push(("{number}.ditamap", "<map><topicref href='{number}.dita'/>{inside.join("")}</map>"))
    files.push(("{number}.dita", topic("{number}")))
  }

  outcome = manuals.flatten("<mapref href='0.ditamap'/>", files)
  expect outcome.messages.all(message => message.contains("error: circular inclusion"))
  if outcome.document is none { none } else { show(outcome) }
}

test "a manual with borrowed references is circular only if it is with them written out" (
  references: References,
) {
  expect published(references, each => each.borrowed())
    == published(references, each => each.written_out(each.setting.attribute))
}

test "an attribute that's left to the lender is as good as not written" {
  (name, value) = each(
    ("keyscope", "s"),
    ("keys", "k"),
    ("href", "b.dita"),
    ("keyref", "b"),
    ("scope", "peer"),
    ("format", "html"),
    ("processing-role", "resource-only"),
    ("xml:lang", "de"),
  )
  lent = each("", " {name}='{value}'")
  reference = each("conref='lib.ditamap#r'", "conkeyref='lib/r'")
  keys = "<keydef keys='lib' href='lib.ditamap' scope='peer'/><keydef keys='b' href='b.dita'/>"
  results = ["", " {name}='-dita-use-conref-target'"].map(own => {
    outcome = manuals.flatten("{keys}<topicref {reference}{own}/>", [
      ("lib.ditamap", "<map><topicref id='r'{lent}><topicref href='a.dita'/></topicref></map>"),
      ("a.dita", topic("<ph keyref='k'/>")),
      ("b.dita", topic("b")),
    ])
    show(outcome, "map")
  })

  expect results[0] == results[1]
}
