// Generated graphs of reuse, whose edges take every way from one piece of content to another.
import /src/manuals { show, show_document, topic }
import /src/resolver { Outcome }

// Each vertex is an element in a file of its own. The manual starts at the first.
type Vertex = Int where 0 <= it < 4

// How one element leads to another. `reference` stands in the first, `definition` in the root map,
// and the lenders and topics each in a file of their own. TO is the address that it all leads to,
// and E is the edge's name, so every element on the way has an id that starts with that.
type Way {
  reference: Text,
  definition: Text = "",
  lenders: List<Text> = [],
  topics: List<Text> = [],
  is_used_by_root: Bool = false,  // The definition alone leads there, even if nothing uses it.
}

type TopicWay =
  | conref
  | range
  | conkeyref
  | alias
  | borrowed_key
  | key_text
  | borrowed_text
  | title
  | borrowed_title

type MapWay = href | conref | range | keyref | conkeyref | alias | borrowed_href

const direct_key = "<keydef id='E-key' keys='E' href='TO'/>"

const aliased_key =
  "<keydef id='E-alias' keys='E' keyref='E.2'/><keydef id='E-key' keys='E.2' href='TO'/>"

const key_keyword = "<keyword id='E-text'><div id='E-use' conref='TO'/></keyword>"

const topic_title = "<title id='E-title'><div id='E-use' conref='TO'/></title>"

fn TopicWay.way(self) -> Way {
  by_key = "<div id='E-from' conkeyref='E'/>"
  by_text = "<ph id='E-from' keyref='E'/>"
  match self {
    :conref => Way { reference: "<div id='E-from' conref='TO'/>" }
    :range => range_way("div")
    :conkeyref => Way { reference: by_key, definition: direct_key }
    :alias => Way { reference: by_key, definition: aliased_key }
    :borrowed_key => Way {
      reference: by_key,
      definition: "<keydef id='E-key' keys='E' conref='E.0.ditamap#E-via'/>",
      lenders: [
        "<keydef id='E-via' conref='E.1.ditamap#E-lent'/>",
        "<keydef id='E-lent' href='TO'/>",
      ],
    }
    :key_text => Way {
      reference: by_text,
      definition: "<keydef id='E-key' keys='E'><topicmeta><keywords>{key_keyword}</keywords></topicmeta></keydef>",
      is_used_by_root: true,
    }
    :borrowed_text => Way {
      reference: by_text,
      definition: """
        <keydef id='E-alias' keys='E' keyref='E.2'/>
        <keydef id='E-key' keys='E.2'><topicmeta id='E-meta' conkeyref='E.3/E-via'/></keydef>
        <keydef id='E-lender' keys='E.3' href='E.0.ditamap' scope='peer'/>
        """,
      lenders: [
        "<topicmeta id='E-via'><keywords id='E-words' conref='E.1.ditamap#E-lent'/></topicmeta>",
        "<keywords id='E-lent'>{key_keyword}</keywords>",
      ],
      is_used_by_root: true,
    }
    :title => Way {
      reference: by_text,
      definition: "<keydef id='E-key' keys='E' href='E.0.dita'/>",
      topics: ["<topic>{topic_title}</topic>"],
    }
    :borrowed_title => Way {
      reference: by_text,
      definition: aliased_key.replace("TO", "E.0.dita"),
      topics: ["<topic id='E-via' conref='E.1.dita'/>", "<topic id='E-lent'>{topic_title}</topic>"],
    }
  }
}

fn MapWay.way(self) -> Way {
  by_key = "<mapref id='E-from' keyref='E'/>"
  match self {
    :href => Way { reference: "<mapref id='E-from' href='TO'/>" }
    :conref => Way { reference: "<part id='E-from' conref='TO'/>" }
    :range => range_way("part")
    :keyref => Way { reference: by_key, definition: direct_key, is_used_by_root: true }
    :alias => Way { reference: by_key, definition: aliased_key, is_used_by_root: true }
    :conkeyref => Way {
      reference: "<part id='E-from' conkeyref='E'/>",
      definition: direct_key,
      is_used_by_root: true,
    }
    :borrowed_href => Way {
      reference: "<mapref id='E-from' conref='E.0.ditamap#E-lent'/>",
      lenders: ["<mapref id='E-lent' href='TO'/>"],
    }
  }
}

// It's the middle of the range that leads on.
fn range_way(name: Str) -> Way {
  Way {
    reference: "<{name} id='E-from' conref='E.0.ditamap#E-first' conrefend='E.0.ditamap#E-last'/>",
    lenders: ["<{name} id='E-first'/><{name} id='E-use' conref='TO'/><{name} id='E-last'/>"],
  }
}

// The ways to write the folder that every file is in.
table Spelling | folder: Str {
  plain        | ""
  detour       | "x/../"
  absolute     | "/"
  linked       | "again/"
  encoded      | "%61gain/again/"
}

type Edge { from: Vertex, to: Vertex, topic_way: TopicWay, map_way: MapWay, spelling: Spelling }

type Graph { edges: List<Edge>, is_of_maps: Bool, definitions_come_first: Bool }

fn Graph.way(self, edge: Edge) -> Way {
  if @is_of_maps { edge.map_way.way() } else { edge.topic_way.way() }
}

fn Graph.without_cycles(self) -> Graph {
  Graph { ..self, edges: @edges.filter(edge => edge.from < edge.to) }
}

fn Graph.fill_in(self, markup: Str, edge: Int) -> Text {
  to = @edges[edge].to
  address = if @is_of_maps { "{to}.ditamap#v{to}" } else { "{to}.dita#t/v{to}" }
  markup.replace("TO", @edges[edge].spelling.folder + address).replace("E", "e{edge}")
}

type Manual { map: Text, files: List<(Text, Text)> }

// A vertex's text is its number.
fn Graph.manual(self) -> Manual {
  var references: List<Text> = ["", "", "", ""]
  var definitions = "", files = List<(Text, Text)>()
  for at, edge in @edges {
    way = @way(edge)
    definitions.add(@fill_in(way.definition, at))
    references[edge.from].add(@fill_in(way.reference, at))
    for number, lender in way.lenders {
      files.push(("e{at}.{number}.ditamap", "<map>{@fill_in(lender, at)}</map>"))
    }

    for number, titled in way.topics { files.push(("e{at}.{number}.dita", @fill_in(titled, at))) }
  }

  for vertex, inside in references {
    if @is_of_maps {
      part = "<part id='v{vertex}'><topicref href='{vertex}.dita'/>{inside}</part>"
      files.push(("{vertex}.ditamap", "<map>{part}</map>"))
      files.push(("{vertex}.dita", topic("{vertex}")))
    } else {
      files.push(("{vertex}.dita", topic("<div id='v{vertex}'>{vertex}{inside}</div>")))
    }
  }

  start = if @is_of_maps { "<mapref href='0.ditamap'/>" } else { "<topicref href='0.dita'/>" }
  map = if @definitions_come_first { definitions + start } else { start + definitions }
  Manual { map, files }
}

fn Manual.flatten(self, filters: [Str] = []) -> Outcome { manuals.flatten(@map, @files, filters) }

// Returns a vertex's flattened text, or none if that never ends.
fn Graph.model_text(self, vertex: Int, depth: Int = 0) -> Text? {
  if depth > 4 { return none }
  var text = "{vertex}"
  for edge in @edges.filter(edge => edge.from == vertex) {
    text.add(try @model_text(edge.to, depth + 1))
  }

  text
}

fn Graph.is_circular(self) -> Bool {
  @model_text(0) is none
    or @edges.any(edge => @way(edge).is_used_by_root and @model_text(edge.to) is none)
}

// Returns what's shown of a manual, on one line and with no tags.
fn plain_text(shown: Str) -> Text { manuals.without_tags(shown.replace("\n", "")) }

// Returns the file and the id of each element on an edge's way, and of the vertex at its end.
fn Graph.elements_on(self, at: Int) -> List<(Text, Text)> {
  edge = @edges[at]
  way = @way(edge)
  extension = if @is_of_maps { "ditamap" } else { "dita" }
  var sources: List<(Text, Text)> = [
    ("{edge.from}.{extension}", way.reference),
    ("root.ditamap", way.definition),
    ("{edge.to}.{extension}", " id='v{edge.to}'"),
  ]
  for number, lender in way.lenders { sources.push(("e{at}.{number}.ditamap", lender)) }
  for number, titled in way.topics { sources.push(("e{at}.{number}.dita", titled)) }

  var elements = List<(Text, Text)>()
  for (file, markup) in sources {
    for id in ids_in(@fill_in(markup, at)) { elements.push((file, id)) }
  }

  elements
}

fn ids_in(markup: Str) -> List<Text> {
  markup.split_text(" id='").list()[1..].map(rest => copy rest.cut('\'').0)
}

// Returns the file and the id of each element in a chain, which names them like `f:1 <p id='x'>`.
fn elements_in(chain: Str) -> List<(Text, Text)> {
  var elements = List<(Text, Text)>()
  for mention in chain.split('>') {
    (before, some(tag)) = mention.cut('<') else continue
    file = (before.words().last() else "").cut(':').0
    for id in ids_in(tag) { elements.push((file, id)) }
  }

  elements
}

fn expect_whole_chain(graph: Graph, message: Str) {
  expect message.contains("error: circular inclusion")
  named = elements_in(message.cut_text("\n  reached from").0.replace("\"", "'"))

  // A range is named by its ends, and a step's source may be the target of the one before it.
  var edges = List<Int>()
  for (_, id) in named {
    if id.strip_suffix("-from") is some(edge) {
      edges.push_unique(edge[1..].to_int() else panic("an edge is named by its number"))
    }
  }

  expect not edges.is_empty()
  for at, edge in edges {
    expect graph.edges[edge].to == graph.edges[edges[(at + 1) % edges.size]].from
  }

  expect Set.of(named) == Set.of(edges.flat_map(edge => graph.elements_on(edge)))
}

test "a graph is refused exactly if it's circular, and each chain has just what's on its way" (
  graph: Graph,
) {
  outcome = graph.manual().flatten()
  if graph.is_circular() {
    expect outcome.document is none and not outcome.messages.is_empty()
    for message in outcome.messages { expect_whole_chain(graph, message) }
  } else {
    expect plain_text(show(outcome)) == graph.model_text(0)
  }
}

test "repeated reuse passes, whichever ways it takes" (drawn: Graph) {
  graph = drawn.without_cycles()
  expect plain_text(show(graph.manual().flatten())) == graph.model_text(0)
}

test "a filter that excludes nothing changes no graph's manual, and no cycle's report" (
  graph: Graph,
) {
  manual = graph.manual()
  expect manual.flatten(["blender.ditaval"]) == manual.flatten()
}

type Damage = remove_file | cut_file_short | rename_id(u8)

// A link can do without its topic's title, so this file alone gives only a warning.
fn expect_lost_title(graph: Graph, edge: Str, outcome: Outcome) {
  var rest = copy graph
  _ = rest.edges.remove(edge[1..].to_int() else panic("an edge is named by its number"))
  shown = show_document(outcome) else panic("there's no error")
  expect plain_text(shown) == rest.model_text(0)

  // The root map shows its keys' texts too, and those may have the title.
  starts =
    [0] + graph.edges.filter(each => graph.way(each).is_used_by_root).map(each => Int(each.to))
  expect outcome.messages.is_empty()
    == starts.all(at => rest.model_text(at) == graph.model_text(at))
  expect outcome.messages.all(
    message => message.cut_text(": warning: ").1?.contains("{edge}.0.dita") == true
  )
}

test "a damaged file either makes no difference, or is named in an error that stops the manual" (
  drawn: Graph,
  choice: u8,
  damage: Damage,
) {
  graph = drawn.without_cycles()
  var manual = graph.manual()
  at = Int(choice) % manual.files.size
  (name, text) = copy manual.files[at]
  match damage {
    :remove_file => { _ = manual.files.remove(at) }
    :cut_file_short => manual.files[at].1.truncate(text.size - 1)
    :rename_id(which) => {
      ids = ids_in(text)
      manual.files[at].1 = text.replace(" id='{ids[Int(which) % ids.size]}'", " id='other'")
    }
  }

  outcome = manual.flatten()
  if name.strip_suffix(".0.dita") is some(edge) and damage is not :rename_id(_) {
    expect_lost_title(graph, edge, outcome)
  } else if outcome.document is none {
    expect outcome.messages.any(message => message.cut_text(": error: ").1?.contains(name) == true)
  } else {
    expect plain_text(show(outcome)) == graph.model_text(0)
  }
}

test "a key that isn't defined either makes no difference, or is reported" (
  drawn: Graph,
  choice: u8,
) {
  graph = drawn.without_cycles()
  var manual = graph.manual()
  keys = manual.map.split_text(" keys='").list()[1..].map(rest => copy rest.cut('\'').0)
  if keys.is_empty() { return }
  manual.map = manual.map.replace(" keys='{keys[Int(choice) % keys.size]}'", " keys='other'")

  outcome = manual.flatten()
  if outcome.messages.is_empty() {
    expect plain_text(show(outcome)) == graph.model_text(0)
  } else {
    expect outcome.messages.any(message => message.contains("the key isn't defined"))
    expect (outcome.document is none)
      == outcome.messages.any(message => message.contains("conkeyref="))
  }
}
