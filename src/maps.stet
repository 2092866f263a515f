// The structure of maps: which submaps and topics they bring in.
part of resolver

fn Resolver.flatten_map(edit self, site: Site, outer: Cascade) -> List<xml.Node> {
  element = @library.element(site.id)
  if dita.is_metadata(element.name, element.attributes) { return @flatten_content(site) }

  cascade = outer.enter(element.name, element.attributes)
  var children = List<xml.Node>()
  if element.attribute("href") is some(href) {
    match cascade.role(href) {
      :submap => if @open(site, href, wants_map: true) is some(submap) {
        children = @flatten_map(submap, Cascade { ..cascade, format: none })
      }
      :topic => if @open(site, href, wants_map: false) is some(topic) {
        children = @flatten_content(topic)
      }
      :link_only => {}
    }
  }

  for child in element.children {
    match child {
      :element(id) => children.append(@flatten_map(site.child(id), cascade))
      :leaf(node) => children.push(node)
    }
  }

  [:element(xml.Element { name: element.name, attributes: element.attributes, children })]
}

// Follows an href to the map or the topic that it names.
fn Resolver.open(edit self, site: Site, href: Str, wants_map: Bool) -> Site? {
  target = @library.find(href) catch e {
    @reject(site.id, "href", e.reason)
    return none
  }

  if @library.is_in_map(target) != wants_map {
    found = if wants_map { "isn't a map" } else { "is a map, and needs format=\"ditamap\"" }
    @reject(site.id, "href", "{@library.describe(target)} {found}")
    return none
  }

  @follow(site, Step { source: site.id, attribute: "href", target: Target { element: target } })
}
