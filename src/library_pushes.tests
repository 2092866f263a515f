import ./manuals { for_blender, show, topic, use_a }
import ./samples/branches { with_usual_files }
import ./samples/lender { borrow }
import ./samples/titles { link_k, with_target }

test "a push is left as it is, with a warning" {
  push = "<p conaction='pushreplace' conref='lib/l.dita#t/a'>new</p>"
  expect borrow(push) == """
    a.dita:1: warning: <p conaction='pushreplace'>: pushing content isn't supported, so this is left as it is
    {push}
    """
}

test "a push warns even if its own topic isn't published" {
  reference = each(
    "<topicref href='push.dita' processing-role='resource-only'/>",
    "<keydef keys='k' href='push.dita#t'/>",
    "<reltable><relrow><relcell><topicref href='push.dita'/></relcell></relrow></reltable>",
    "<mapref href='pushes.ditamap' processing-role='resource-only'/>",
  )
  outcome = manuals.flatten("<topicref href='a.dita'/>{reference}", [
    ("a.dita", topic("<p id='p'>old</p>")),
    ("push.dita", topic("<p conaction='pushreplace' conref='a.dita#t/p'>new</p>")),
    ("pushes.ditamap", "<map><topicref href='push.dita'/></map>"),
  ])
  expect show(outcome) == """
    push.dita:1: warning: <p conaction='pushreplace'>: pushing content isn't supported, so this is left as it is
    <p id='p'>old</p>
    """
}

test "a push warns from the part of a file that isn't borrowed" {
  expect borrow("<p conref='lib/l.dita#t/a'/>", "<p id='a'/><p conaction='pushafter'/>")
    .starts_with("lib/l.dita:1: warning: <p conaction='pushafter'>")
}

test "an unpublished topic that's malformed warns only if it may have a push" {
  map = "<keydef keys='k' href='cut.dita'/>"
  expect show(manuals.flatten(map, [("cut.dita", "<topic><p>")])) == ""
  expect show(manuals.flatten(map, [("cut.dita", "<topic><p conaction='mark'>")]))
    == "root.ditamap:1: warning: any push in this topic is missed: cut.dita:1: <p> isn't closed"
}

test "an excluded push doesn't warn, whether or not its topic is published" {
  map = each("<topicref href='a.dita'/>", "<keydef keys='k' href='a.dita'/>")
  product = each("kettle", "blender")
  push = topic("<div product='{product}'><p conaction='pushafter'/></div>")
  expect manuals.flatten(map, [("a.dita", push)], ["blender.ditaval"]).messages.is_empty()
    == (product == "kettle")
}

test "a push warns only if some use of it is kept" {
  push = "<data product='kettle' conaction='mark'/>"
  reference = each(use_a, "<keydef keys='k' href='a.dita'/>")
  branch = "<part>{for_blender}{push}{reference}</part>"
  expect with_usual_files(branch, [("a.dita", topic(push))]).messages.is_empty()
  expect with_usual_files(branch + reference, [("a.dita", topic(push))]).messages.size == 1
}

test "a malformed topic still warns of a missed push, after its title has been looked for" {
  expect with_target(link_k, "<topic><p conaction='mark'>")
    .lines()
    .has("root.ditamap:1: warning: any push in this topic is missed: c.dita:1: <p> isn't closed")
}
