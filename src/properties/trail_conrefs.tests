// Compares graphs of conrefs and conkeyrefs with a slow model of what they flatten to.
import /src/manuals { show, topic }

// A generated graph has five elements, each in a file of its own. The manual starts at the first.
type Vertex = Int where 0 <= it < 5
type Edge { from: Vertex, to: Vertex, by_key: Bool }

// Returns an element's flattened content, or none if that never ends.
fn model_content(vertex: Int, edges: [Edge], depth: Int = 0) -> Text? {
  if depth > 5 { return none }
  var content = "{vertex}"
  for edge in edges.filter(edge => edge.from == vertex) {
    content.add("<div>{try model_content(edge.to, edges, depth + 1)}</div>")
  }

  content
}

test "a graph of reuse is refused exactly if it's circular, with a chain that closes" (
  drawn: List<Edge>,
  is_forward_only: Bool,
) {
  edges = drawn.filter(edge => edge.from < edge.to or not is_forward_only)
  var map = "<topicref href='0.dita'/>", files = List<(Text, Text)>()
  for vertex in 0..5 {
    references = edges.filter(edge => edge.from == vertex).map(edge => if edge.by_key {
      "<div conkeyref='k{edge.to}/d'/>"
    } else {
      "<div conref='{edge.to}.dita#t/d'/>"
    })

    files.push(("{vertex}.dita", topic("<div id='d'>{vertex}{references.join("")}</div>")))
    map.add("<keydef keys='k{vertex}' href='{vertex}.dita'/>")
  }

  outcome = manuals.flatten(map, files)
  if model_content(0, edges) is some(content) {
    expect show(outcome) == "<div id='d'>{content}</div>"
    return
  }

  expect outcome.document is none and not outcome.messages.is_empty()
  for message in outcome.messages {
    // Each line of the chain is like `  1.dita:1 <div conref="…"> leads to 2.dita:1 <div id="d">`.
    chain = message.lines().filter_map(line => {
      (source, target) = line.trim().cut_text(" leads to ")
      (try source[..1].to_int(), try (try target)[..1].to_int())
    })

    expect message.contains("error: circular inclusion") and not chain.is_empty()
    for at, (from, to) in chain {
      expect edges.any(edge => edge.from == from and edge.to == to)
      expect to == chain[(at + 1) % chain.size].0
    }
  }
}
