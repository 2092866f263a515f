import ./manuals { show, topic }
import ./samples/named_maps { blender_name, kettle_key, kettle_name, refusal, use_kettle }

// Flattens the blender's edition of a map that has the kettle's keydef, and ends with the blender.
fn blender_edition(map: Str, blender: Str = blender_name, hot: Str = "") -> Text {
  chapter = "<topicref href='t.dita'/>"
  show(
    manuals.flatten(
      "{kettle_key}{map}<mapref href='blender.ditamap' keyscope='blender'/>",
      [
        ("t.dita", topic("<ph keyref='product'/>")),
        ("kettle.ditamap", "<map>{kettle_name}{chapter}</map>"),
        ("blender.ditamap", "<map>{blender}{chapter}</map>"),
        ("hot.ditamap", "<map>{hot}</map>"),
      ],
      ["blender.ditaval"],
    )
  )
}

const excluded_kettle = "<mapref href='kettle.ditamap' product='kettle'/>"
const excluded_hot = "<mapref href='hot.ditamap' product='kettle'/>"

test "an excluded reference around a chapter doesn't lift a refusal" {
  expect blender_edition(use_kettle + excluded_kettle, each("", blender_name)) == refusal()
  expect blender_edition(use_kettle, excluded_kettle) == refusal()
}

test "a product that's excluded around a chapter may give it a key, but not in place of its own" {
  expect blender_edition(excluded_kettle, "") == "<ph>Kettle</ph>"
  expect blender_edition("", excluded_kettle) == "<ph>Kettle</ph>"
  expect blender_edition(excluded_kettle) == refusal()
}

test "a map of only keys that's excluded around a chapter still serves it, as it does unfiltered" {
  outcome = manuals.flatten(
    "{kettle_key}{excluded_kettle}<part keyscope='b'>{blender_name}<topicref href='t.dita'/></part>",
    [("t.dita", topic("<ph keyref='product'/>")), ("kettle.ditamap", "<map>{kettle_name}</map>")],
    each([], ["blender.ditaval"]),
  )
  expect show(outcome) == "<ph>Kettle</ph>"
}

test "an excluded reference doesn't include a map that it wouldn't if it were kept" {
  reference = each(
    "<keydef keys='again' href='kettle.ditamap'/>",
    "<mapref href='kettle.ditamap' scope='peer'/>",
    "<reltable><relrow><relcell><mapref keyref='k'/></relcell></relrow></reltable>",
    "<topicmeta><xref href='kettle.ditamap'/></topicmeta>",
  )
  expect blender_edition("<part keyscope='kettle' product='kettle'>{reference}</part>")
    == "<ph>Kettle</ph>"
}

test "a kept borrower includes the map that an excluded definition would give it" {
  key = "<keydef keys='own' href='hot.ditamap' product='kettle'/>"
  borrower = "<part keyscope='kettle' conkeyref='own/a' conref='#b'/><part id='b'/>"
  expect blender_edition(key + borrower, hot: "<part id='a'><mapref href='kettle.ditamap'/></part>")
    == refusal()
}

test "an address includes the excluded branch that it passes over" {
  reference = each("<mapref href='hot.ditamap#a'/>", "<part conref='hot.ditamap#a'/>")
  branches = "<part id='a' product='kettle'><mapref href='kettle.ditamap'/></part><part id='a'/>"
  expect blender_edition("<part keyscope='kettle'>{reference}</part>", hot: branches) == refusal()
}

test "a fault in an excluded map gives no message, and hides no other reference" {
  fault = each(
    "<mapref href='gone.ditamap'/>",
    "<mapref href='t.dita'/>",
    "<mapref href='hot.ditamap'/>",
    "<mapref href='hot.ditamap' keyscope='again'/>",
    "<mapref keyref='gone'/>",
    "<part conref='#gone'/>",
    "<part conaction='mark'/>",
    "<ditavalref href='gone.ditaval'/>",
  )
  expect blender_edition(excluded_hot, hot: fault) == "<ph>Kettle</ph>"
  expect blender_edition(excluded_hot, hot: fault + use_kettle) == refusal()
}

test "a tangle of excluded maps is surveyed quickly" {
  names = List.filled_by(40, n => "{n}.ditamap")
  (is_circular, keyscope) = each((false, ""), (true, ""), (true, " keyscope='s'"))
  maps = List.filled_by(names.size, n => {
    later = if is_circular { names[..] } else { names[n + 1..] }
    "<map>{later.map(name => "<mapref href='{name}'{keyscope}/>").join("")}</map>"
  })

  files = List.filled_by(names.size, n => (names[n], maps[n]))
  outcome = manuals.flatten(
    "{kettle_key}<mapref href='0.ditamap' product='kettle'/><topicref href='t.dita'/>",
    files + [
      ("kettle.ditamap", "<map>{kettle_name}</map>"),
      ("t.dita", topic("<ph keyref='product'/>")),
    ],
    ["blender.ditaval"],
  )
  expect show(outcome) == "<ph>Kettle</ph>"
}
