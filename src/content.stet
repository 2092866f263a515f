// The text of topics, and of the metadata in maps.
part of resolver

fn Resolver.flatten_content(edit self, site: Site) -> List<xml.Node> {
  element = @library.element(site.id)
  var children = List<xml.Node>()
  for child in element.children {
    match child {
      :element(id) => children.append(@flatten_content(site.child(id)))
      :leaf(node) => children.push(node)
    }
  }

  [:element(xml.Element { name: element.name, attributes: element.attributes, children })]
}
