// Follows the catalog's links and identical files, from what a request names to all that has it.
import graph
import ./catalogs { Catalog, Item, id_key }
import ./files { Content, File, place_key }
import ./names { Names, Searchable }
import ./requests { Request }

// What a restriction can reach: a row of the catalog, a path, or some bytes under any name.
pub type Node = item(Text) | place(Text) | content(Content)

pub fn item_node(id: Str) -> Node { :item(id_key(id)) }
pub fn place_node(path: Str) -> Node { :place(place_key(path)) }

// All that one request restricts, whichever audience has it.
pub type Trace = Set<Node>

// For each node, the others that are restricted if it is.
type Links { next: Map<Node, List<Node>> = Map() }

fn Links.add(edit self, from: Node, to: Node) { @next.get_or_insert(from, []).push(to) }

fn Links.add_both_ways(edit self, first: Node, second: Node) {
  @add(first, second)
  @add(second, first)
}

fn Links.from(self, node: Node) -> List<Node> { @next.get(node) else [] }

fn Links.of(catalog: Catalog, files: [File]) -> Links {
  var links = Links {}
  for item in catalog.items {
    node = item_node(item.id)

    // A restricted poster says nothing about the other images in it, but a crop's source has the
    // whole crop in it.
    for part in item.contains { links.add(item_node(part), node) }
    for source in item.crop_of { links.add_both_ways(item_node(source), node) }
    for path in item.files { links.add_both_ways(place_node(path), node) }
  }

  for file in files {
    if file.content() is some(content) {
      links.add_both_ways(:place(file.place), :content(content))
    }
  }

  links
}

// A text that may mention someone, and the node that it's about.
data Caption { node: Node, text: Searchable, is_sitter: Bool = false }

// Captions are the same for every request, and slow to make.
pub type Captions { all: List<Caption> }

pub fn Captions.of(catalog: Catalog, files: [File]) -> Captions {
  var all = List<Caption>()
  for item in catalog.items {
    node = item_node(item.id)
    for person in item.shows {
      all.push(Caption { node, text: Searchable(person), is_sitter: true })
    }

    for text in [item.id, item.title] + item.artists {
      all.push(Caption { node, text: Searchable(text) })
    }
  }

  for file in files {
    all.push(Caption { node: :place(file.place), text: Searchable(file.path) })
  }

  Captions { all }
}

// What a request restricts before any link is followed. A lifted one restricts nothing.
pub fn starts_of(request: Request, captions: Captions) -> List<Node> {
  if not request.is_in_force() { return [] }
  scope = request.terms.scope
  sitters = Names.of(scope.portraits)
  withheld = Names.of(scope.names)
  var starts = scope.works.map(work => item_node(work))
  for place in request.held.places { starts.push(:place(place)) }
  for content in request.held.contents { starts.push(:content(content)) }
  for caption in captions.all {
    if withheld.are_in(caption.text) or (caption.is_sitter and sitters.are_in(caption.text)) {
      starts.push(caption.node)
    }
  }

  starts
}

// Returns a trace for each list of starts.
fn trace(starts: [List<Node>], catalog: Catalog, files: [File]) -> List<Trace> {
  links = Links.of(catalog, files)
  starts.map(nodes => graph.reachable(nodes, node => links.from(node)))
}

// Like `trace`, but it also fills in the digests that matter. An archive is too large to read for
// every preview, and a file can only be a copy of one that has the same size.
pub fn trace_and_read<E>(
  starts: [List<Node>],
  catalog: Catalog,
  edit files: List<File>,
  digest_of: fn(File) -> Text fails E,
) -> List<Trace> {
  loop {
    traces = trace(starts, catalog, files)
    sizes = sizes_to_read(traces, files)
    if files.all(file => file.digest is not none or not sizes.has(file.size)) { return traces }
    for edit file in files {
      if file.digest is none and sizes.has(file.size) { file.digest = digest_of(file) }
    }
  }
}

// A stored file's size is among them, to tell whether the same bytes are already in its place.
fn sizes_to_read(traces: [Trace], files: [File]) -> Set<Int> {
  var sizes = Set<Int>(), places = Set<Text>()
  for reached in traces {
    for node in reached {
      match node {
        :item(_) => {}
        :place(place) => { places.add(place) }
        :content(content) => { sizes.add(content.size) }
      }
    }
  }

  for file in files {
    if file.is_stored() or places.has(file.place) { sizes.add(file.size) }
  }

  sizes
}
