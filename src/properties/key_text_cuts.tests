// Generated manuals in which the blender uses a key of the kettle's, whose text or title is partly
// for one product. The kettle's own use of that key shows all that its definition keeps.
import /src/manuals { SimpleMark, show_document, topic }
import /src/resolver { Outcome }

// A piece of the text. The product goes in place of the @, and what it needs is written beside it.
table Phrase | markup: Str                 | in_lender: Str                            | in_map: Str {
  written    | "<ph@>N</ph>"               | ""                                        | ""
  borrowed   | "<ph conref='l.dita#t/N'/>" | "<ph id='N'@>N</ph>"                      | ""
  with_spare | "<ph conref='l.dita#t/N'/>" | "<ph id='N'@>N</ph><ph id='N'>spare</ph>" | ""
  by_key     | "<ph keyref='N'/>"          | ""                                        | "<keydef keys='N'><topicmeta><linktext>of <ph@>N</ph></linktext></topicmeta></keydef>"
}

// Where the text is. The product of all of it goes in place of the @.
table Holder | in_key: Str                  | in_topic: Str {
  title      | ""                           | "<title@>TEXT</title><title>spare</title>"
  linktext   | "<linktext@>TEXT</linktext>" | "<title>spare</title>"
  keyword    | "<keywords@><cmdname>TEXT</cmdname></keywords><navtitle>spare</navtitle>" | ""
}

// What sets the kettle's definition apart from the blender's branch.
table Home | attributes: Str      | filter: Str {
  common   | ""                   | ""
  scope    | " keyscope='kettle'" | ""
  branch   | ""                   | "<ditavalref href='kettle.ditaval'/>"
  both     | " keyscope='kettle'" | "<ditavalref href='kettle.ditaval'/>"
}

// How the blender comes to the key. The last has a filter, but only on the way.
type Way = direct | by_own_alias | by_alias_from_root

type Manual {
  phrases: [(Phrase, SimpleMark); 2],
  holder: Holder,
  whole: SimpleMark,
  home: Home,
  way: Way,
  is_link: Bool,
}

fn Manual.flatten(self) -> Outcome {
  var text = "Care", lent = "", keys = ""
  for at, (phrase, product) in @phrases {
    [markup, in_lender, in_map] = [phrase.markup, phrase.in_lender, phrase.in_map].map(
      each => each.replace("N", "n{at}").replace("@", product.attribute)
    ) else panic("there are three")
    text.add(markup)
    lent.add(in_lender)
    keys.add(in_map)
  }

  [in_key, in_topic] = [@holder.in_key, @holder.in_topic].map(
    each => each.replace("@", @whole.attribute).replace("TEXT", text)
  ) else panic("there are two")
  kettle = "<part{@home.attributes}>{@home.filter}{keys}<topicref href='own.dita'/>"
    + "<topicref keys='c' href='c.dita'><topicmeta>{in_key}</topicmeta></topicref></part>"

  name = if @home.attributes.is_empty() { "c" } else { "kettle.c" }
  use = "<topicref href='use.dita'/>"
  blender = "<part keyscope='blender'><ditavalref href='blender.ditaval'/>"
    + "<keydef keys='alias' keyref='{name}'/>"
    + if @way == :by_alias_from_root { "</part>{use}" } else { "{use}</part>" }
  key = match @way {
    :direct => name
    :by_own_alias => "alias"
    :by_alias_from_root => "blender.alias"
  }

  element = if @is_link { "xref" } else { "term" }
  manuals.flatten(kettle + blender, [
    ("own.dita", topic("<own><{element} keyref='c'/></own>")),
    ("use.dita", topic("<use><{element} keyref='{key}'/></use>")),
    ("c.dita", "<topic id='c'>{in_topic}</topic>"),
    ("l.dita", topic(lent)),
  ])
}

test "a use of another product's key warns exactly if it shows less than that product's own" (
  manual: Manual,
) {
  outcome = manual.flatten()
  [own, shown] = ["own", "use"].map(name => {
    manuals.without_tags(show_document(outcome, name) else panic("there's no error"))
  }) else panic("there are two uses")

  is_cut = manual.home != :common and shown != own
  expect outcome.messages.size == if is_cut { 1 } else { 0 }
  expect outcome.messages.all(message => message.starts_with("use.dita:1: warning: <"))
}
