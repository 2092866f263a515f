fn verdict(props: Str, attributes: Str) -> Verdict {
  parse("<val>{props}</val>").judge(xml.parse("<p {attributes}/>").attributes)
}

const no_kettle = "<prop att='product' val='kettle' action='exclude'/>"
const nothing = "<prop action='exclude'/>"

test "an element is excluded if all the values of one attribute are" {
  expect verdict(no_kettle, "audience='home' product=' kettle  kettle '") == :excluded
  expect verdict(no_kettle, "product='kettle blender'") == :kept
  expect verdict(no_kettle, "audience='kettle' product='Kettle'") == :kept
}

test "a value takes the action of the closest prop, in any order" {
  keep = each("include", "passthrough", "flag")
  props: List<Text> = [nothing, "<prop att='product' action='{keep}'/>", no_kettle]
  filter = each(props, props.reversed()).join("")
  expect verdict(filter, "product='kettle'") == :excluded
  expect verdict(filter, "product='blender'") == :kept
  expect verdict(filter, "platform='ios'") == :excluded
}

test "only the standard attributes and those that the filter names are judged" {
  name = each("audience", "platform", "product", "otherprops", "props", "deliveryTarget", "market")
  filter = "{nothing}<prop att='market' val='eu' action='flag'/>"
  expect verdict(filter, "{name}='x'") == :excluded
  expect verdict(filter, "id='x' rev='a(b)' market='eu'") == :kept
}

test "an attribute with no values of its own excludes nothing" {
  expect verdict(nothing, "product='{each("", " ", "-dita-use-conref-target")}'") == :kept
}

test "a filter's other elements are ignored" {
  expect verdict("<revprop action='x'/><style-conflict>{nothing}</style-conflict>", "props='a'")
    == :kept
}

test "a group can't be judged, unless another attribute settles it" {
  expect verdict(each("", nothing), "product='small(kettle mug)'") == :grouped("product")
  expect verdict(no_kettle, "props='a(b)' product='kettle'") == :excluded
}

fn filter_complaint(filter: Str) -> Text {
  _ = parse(filter) catch e { return "{e.line}: {e.message}" }
  ""
}

test "a bad filter says where and why" {
  expect filter_complaint("<map/>") == "1: a filter has to be a <val>, not a <map>"
  expect filter_complaint("<val>") == "1: <val> isn't closed"
  expect filter_complaint("<val>\n<prop att='a'/></val>") == "2: a <prop> has no action"
  expect filter_complaint("<val><prop action='exlude'/></val>")
    == "1: a <prop> has the unknown action \"exlude\""
  expect filter_complaint("<val><prop val='a' action='flag'/></val>")
    == "1: a <prop> has a val, but no att"
}

test "two props about the same values have to agree on whether to exclude" {
  subject = each("", "att='a'", "att='a' val='b'")
  first = each(Action.all)
  second = each(Action.all)
  props = [first, second].map(action => "<prop {subject} action='{action.name}'/>").join("")
  expect filter_complaint("<val>{props}</val>").is_empty()
    == ((first == :exclude) == (second == :exclude))
}
