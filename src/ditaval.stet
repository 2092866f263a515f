// A DITAVAL file, and what it makes of one element's attributes.
import ./dita
import ./xml

const standard_attributes: List<Text> = [
  "audience", "platform", "product", "otherprops", "props", "deliveryTarget",
]

type Action = exclude | include | passthrough | flag

// The values that a prop is about.
type Subject = value(attribute: Text, value: Text) | attribute(Text) | everything

pub type Ditaval { filtering_attributes: Set<Text>, actions: Map<Subject, Action> }

// A grouped value, as in product="small(kettle)", can't be judged.
pub type Verdict = kept | excluded | grouped(attribute: Text)

pub fn parse(bytes: [u8]) -> Ditaval {
  root = xml.parse(bytes)
  if root.name != "val" {
    fail fault(root, "a filter has to be a <val>, not a <{root.name}>")
  }

  var filtering_attributes = Set.of(standard_attributes), actions = Map<Subject, Action>()
  for child in root.children {
    :element(prop) = child else continue
    if prop.name != "prop" { continue }
    action = action_of(prop)
    subject = subject_of(prop)
    if (actions.get_or_insert(subject, action) == :exclude) != (action == :exclude) {
      fail fault(prop, "an earlier <prop> has the same att and val, and only one of them excludes")
    }

    if xml.value_of(prop.attributes, "att") is some(name) { filtering_attributes.add(name) }
  }

  Ditaval { filtering_attributes, actions }
}

fn action_of(prop: xml.Element) -> Action {
  name = xml.value_of(prop.attributes, "action") else fail fault(prop, "a <prop> has no action")
  Action.from_name(name) else fail fault(prop, "a <prop> has the unknown action \"{name}\"")
}

fn subject_of(prop: xml.Element) -> Subject {
  match (xml.value_of(prop.attributes, "att"), xml.value_of(prop.attributes, "val")) {
    (some(attribute), some(value)) => :value(attribute, value)
    (some(attribute), none) => :attribute(attribute)
    (none, none) => :everything
    (none, some(_)) => fail fault(prop, "a <prop> has a val, but no att")
  }
}

fn fault(element: xml.Element, message: Str) -> xml.Malformed {
  xml.Malformed { line: element.line, message }
}

// True if the closest prop that there is for a value excludes it.
spec fn is_value_excluded(actions: Map<Subject, Action>, attribute: Text, value: Text) -> Bool {
  if actions.has(:value(attribute, value)) { return actions[:value(attribute, value)] == :exclude }
  if actions.has(:attribute(attribute)) { return actions[:attribute(attribute)] == :exclude }
  actions.get(:everything) == :exclude
}

// True for a filtering attribute that has plain values of its own, which are all excluded.
spec fn are_all_excluded(filter: Ditaval, attribute: xml.Attribute) -> Bool {
  filter.filtering_attributes.has(attribute.name)
    and attribute.value != dita.use_conref_target
    and not (attribute.value.has('(') or attribute.value.has(')'))
    and attribute.value.words().first() is not none
    and every value in attribute.value.words().list() {
      is_value_excluded(filter.actions, attribute.name, value)
    }
}

// One excluded attribute settles it, even if another has a group.
pub fn Ditaval.judge(self, attributes: [xml.Attribute]) -> Verdict {
  claim (result == :excluded) == any attribute in attributes { are_all_excluded(self, attribute) }

  if attributes.any(each => @excludes(each)) { return :excluded }
  grouped = attributes.first_where(each => is_grouped(each) and @judges(each)) else return :kept
  :grouped(grouped.name)
}

// Returns true for a filtering attribute that has values of its own.
pub fn Ditaval.judges(self, attribute: xml.Attribute) -> Bool {
  @filtering_attributes.has(attribute.name)
    and attribute.value.words().first() is not none
    and attribute.value != dita.use_conref_target
}

fn is_grouped(attribute: xml.Attribute) -> Bool {
  attribute.value.has('(') or attribute.value.has(')')
}

fn Ditaval.excludes(self, attribute: xml.Attribute) -> Bool {
  claim result == are_all_excluded(self, attribute)

  @judges(attribute)
    and not is_grouped(attribute)
    and attribute.value.words().list().all(value => @action_for(attribute.name, value) == :exclude)
}

fn Ditaval.action_for(self, attribute: Str, value: Str) -> Action {
  claim (result == :exclude) == is_value_excluded(@actions, attribute, value)

  @actions.get(:value(attribute, value))
    else @actions.get(:attribute(attribute))
    else @actions.get(:everything)
    else :include
}
