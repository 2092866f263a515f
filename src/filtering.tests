import ./manuals { show, topic }
import ./resolver { Outcome }

// Flattens the blender's manual.
fn filtered(map: Str, files: [(Str, Str)] = []) -> Outcome {
  manuals.flatten(map, files, filters: ["blender.ditaval"])
}

// Flattens the blender's topic a.dita, which can borrow from w.dita, also by the key w.
fn chapter(body: Str, lent: Str = "") -> Text {
  show(filtered("<keydef keys='w' href='w.dita'/><topicref href='a.dita'/>", [
    ("a.dita", topic(body)),
    ("w.dita", topic(lent)),
  ]))
}

test "an element goes with all that's inside it, and the text around it stays" {
  expect chapter("<p product='blender'>Wipe <ph product='kettle'><b product='blender'/></ph>it</p>")
    == "<p product='blender'>Wipe it</p>"
  expect chapter("<p><ph product='kettle'/></p>") == "<p/>"
}

test "each filter judges alone, and one is enough" {
  body = "<p product='kettle'/><p product='kettle blender'/><p product='blender'/>"
  filters: List<Str> = ["kettle.ditaval", "blender.ditaval"]
  expect show(manuals.flatten("<topicref href='a.dita'/>", [("a.dita", topic(body))], filters))
    == "<p product='kettle blender'/>"
}

test "an excluded element defines no key and no scope" {
  key = each("name", "s.name")
  definitions = ["kettle", "blender"].map(product => {
    scope = if key == "name" { "" } else { "s" }
    "<part keyscope='{scope}' product='{product}'><keydef keys='name' href='{product}.pdf'/></part>"
  })

  map = "{definitions.join("")}<topicref href='a.dita'/>"
  expect show(filtered(map, [("a.dita", topic("<xref keyref='{key}'/>"))]))
    == "<xref href='blender.pdf'/>"
}

test "an excluded element causes no error, warning or cycle" {
  in_topic = each("conref='#t/a'", "conref='gone.dita'", "conkeyref='gone'", "keyref='gone'")
  expect chapter("<p id='a' product='kettle' {in_topic}/>ok") == "ok"

  in_map = each("href='root.ditamap'", "href='gone.ditamap'", "conkeyref='gone' keyscope='s'")
  expect show(filtered("<mapref product='kettle' {in_map}/>ok"), "map") == "ok"
}

test "a grouped value is an error only if a filter has to judge it" {
  grouped = "<p product='small(kettle)'><b/></p>"
  expect chapter(grouped)
    == "a.dita:1: error: <p product='small(kettle)'>: a grouped value can't be filtered"
  expect chapter("<div product='kettle'>{grouped}</div>") == ""
  expect chapter("<p conkeyref='w/a'>{grouped}</p>", "<p id='a'/>{grouped}") == "<p/>"
  expect show(manuals.flatten("<title>{grouped}</title>"), "title") == grouped
}
