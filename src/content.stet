// The text of topics, and of the metadata in maps.
part of resolver

fn Resolver.flatten_content(edit self, site: Site) -> List<xml.Node> {
  claim @problems.has_error or is_anything_excluded() or not result.is_empty()
  claim uses_only_own_keys(@keys, site.context.scope)

  parts = @expand(site)
  @warn_if_unpublished(site, parts)
  var nodes = List<xml.Node>()
  spec starts_with_piece = parts.first() is some(:piece(_))
  for at, part in take parts {
    invariant if at > 0 and starts_with_piece { not nodes.is_empty() }

    match take part {
      :piece(piece) => nodes.push(:element(@flatten_piece(piece)))
      :leaf(node) => nodes.push(node)
      :excluded(_) => {}
    }
  }

  nodes
}

fn Resolver.flatten_piece(edit self, take piece: Piece) -> xml.Element {
  claim uses_only_own_keys(@keys, (old piece).content.context.scope)

  if piece.attribute("keyref") is some(reference)
      and @use_key(edit piece, reference) is some(text) {
    return piece.to_element(text)
  }

  piece.to_element(@flatten_children(piece.content))
}

fn Resolver.flatten_children(edit self, take parent: Site) -> List<xml.Node> {
  claim @problems.has_error
    or is_anything_excluded()
    or result.size >= (old @library).element(parent.id).children.size
  claim uses_only_own_keys(@keys, (old parent).context.scope)

  element = @library.element(parent.id)
  if element.kind == :topic { parent.context.topic = parent.id }

  var nodes = List<xml.Node>()
  for child in element.children {
    match child {
      :element(id) => nodes.append(@flatten_content(parent.child(id)))
      :leaf(node) => nodes.push(node)
    }
  }

  nodes
}
