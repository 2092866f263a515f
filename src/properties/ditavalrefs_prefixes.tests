// Generated manuals whose products' branches ask for scopes by dvrKeyscopePrefix or its suffix.
import /src/manuals { linktext_key, show, topic }
import /src/resolver { Outcome }

// A product's branch. FILTER is its ditavalref, and BODY is its warning and its chapter. The
// branch can use its own map, MAP, and an @ is where a keyscope may be written.
table Shape       | in_root: Str                                       | own_map: Str {
  group           | "<part@>FILTER BODY</part>"                        | "<map/>"
  on_reference    | "<mapref href='MAP'@>FILTER</mapref>"              | "<map>BODY</map>"
  scope_in_map    | "<mapref href='MAP'>FILTER</mapref>"               | "<map@>BODY</map>"
  filter_in_map   | "<mapref href='MAP'@/>"                            | "<map>FILTER BODY</map>"
  both_in_map     | "<mapref href='MAP'/>"                             | "<map@>BODY FILTER</map>"
  scope_in_branch | "<mapref href='MAP#a'>FILTER</mapref>"             | "<map><part id='a'@>BODY</part></map>"
  borrowed        | "<part conref='MAP#a'@/>"                          | "<map><part id='a'>FILTER BODY</part></map>"
  beside_map      | "<mapref href='MAP'@>FILTER BODY</mapref>"         | "<map keyscope='other'/>"
  around_scope    | "<part@>FILTER<part keyscope='other'/>BODY</part>" | "<map/>"
}

// How the ditavalref is written. AFFIX is the prefix's element or the suffix's.
table Writing  | inside: Str {
  plain        | "<ditavalmeta><AFFIX>TEXT</AFFIX></ditavalmeta>"
  second       | "<ditavalmeta><dvrKeyscopePrefix/><AFFIX>TEXT</AFFIX></ditavalmeta>"
  marked_up    | "<ditavalmeta><AFFIX><text>TEXT</text></AFFIX></ditavalmeta>"
  by_class     | "<meta class='+ map/topicmeta '><own class='+ ditavalref-d/AFFIX '>TEXT</own></meta>"
  by_conref    | "<ditavalmeta><AFFIX conref='l.ditamap#affix'/></ditavalmeta>"
  by_conkeyref | "<ditavalmeta conkeyref='l/meta'/>"
}

type Affix = prefix | suffix
type Branch { shape: Shape, has_keyscope: Bool, writing: Writing, has_href: Bool }
type Manual { branches: [Branch; 2], affix: Affix, is_in_scope: Bool }

const products: List<Text> = ["kettle", "blender"]

fn Manual.flatten(self, text: Str) -> Outcome {
  affix = if @affix == :prefix { "dvrKeyscopePrefix" } else { "dvrKeyscopeSuffix" }
  var map = "", files = List<(Text, Text)>()
  for at, branch in @branches {
    name = products[at]
    href = if branch.has_href { " href='{name}.ditaval'" } else { "" }
    inside = branch.writing.inside.replace("AFFIX", affix).replace("TEXT", text)
    body = linktext_key("warning", name) + "<topicref href='t.dita'/>"
    [in_root, own_map] = [branch.shape.in_root, branch.shape.own_map].map(markup => {
      markup
        .replace("@", if branch.has_keyscope { " keyscope='{name}'" } else { "" })
        .replace("MAP", "{name}.ditamap")
        .replace("FILTER", "<ditavalref{href}>{inside}</ditavalref>")
        .replace("BODY", body)
    }) else panic("there are two maps")

    map.add(in_root)
    files.push(("{name}.ditamap", own_map))
  }

  lent = "<ditavalmeta id='meta'><{affix} id='affix'>{text}</{affix}></ditavalmeta>"
  files.push(("l.ditamap", "<map>{lent}</map>"))
  files.push(("t.dita", topic("<ph keyref='warning'/>")))
  manuals.flatten(
    "<keydef keys='l' href='l.ditamap' scope='peer'/>"
      + if @is_in_scope { "<part keyscope='all'>{map}</part>" } else { map },
    files,
  )
}

test "branches that ask for scopes keep their own warnings, or are told to add a keyscope" (
  manual: Manual,
) {
  outcome = manual.flatten("own")
  if manual.branches.all(branch => branch.has_keyscope) {
    expect manuals.without_tags(show(outcome)) == "kettle\nblender"
  } else {
    expect outcome.document is none
    expect outcome.messages.all(message => message.contains("Add a keyscope"))
  }
}

test "a blank prefix or suffix asks for nothing" (manual: Manual) {
  outcome = manual.flatten(each("", " \n"))
  expect outcome.document is not none and outcome.messages.is_empty()
}
