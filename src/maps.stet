// The structure of maps: which submaps and topics they bring in.
part of resolver

fn Resolver.flatten_map(edit self, site: Site, cascade: Cascade) -> List<xml.Node> {
  element = @library.element(site.id)
  if dita.is_metadata(element.name, element.attributes) { return @flatten_content(site) }
  @expand(site).map(part => match part {
    :piece(piece) => @flatten_branch(piece, cascade)
    :leaf(node) => node
  })
}

fn Resolver.flatten_branch(edit self, piece: Piece, outer: Cascade) -> xml.Node {
  cascade = outer.enter(piece.name, piece.plain_attributes())
  var children = List<xml.Node>()
  if piece.attribute("href") is some(href) {
    match cascade.role(href.value) {
      :submap => if @open(href, wants_map: true) is some(submap) {
        children = @flatten_map(submap, Cascade { ..cascade, format: none })
      }
      :topic => if @open(href, wants_map: false) is some(topic) {
        children = @flatten_content(topic)
      }
      :link_only => {}
    }
  }

  element = @library.element(piece.content.id)
  for child in element.children {
    match child {
      :element(id) => children.append(@flatten_map(piece.content.child(id), cascade))
      :leaf(node) => children.push(node)
    }
  }

  piece.to_node(children)
}

// Follows an href to the map or the topic that it names.
fn Resolver.open(edit self, href: Attribute, wants_map: Bool) -> Site? {
  source = href.site.id
  element = @library.find(href.value) catch e {
    @reject(source, "href", e.reason)
    return none
  }

  if @library.is_in_map(element) != wants_map {
    found = if wants_map { "isn't a map" } else { "is a map, and needs format=\"ditamap\"" }
    @reject(source, "href", "{@library.describe(element)} {found}")
    return none
  }

  target = Target { element, context: Context {} }
  @follow(href.site, Step { source, attribute: "href", target })
}
