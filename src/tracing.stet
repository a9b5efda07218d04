// Follows the catalog's links and identical files, from what a request names to all that has it.
import graph
import ./catalogs { Catalog, Item, id_key }
import ./files { Content, File, place_key }
import ./names { Names, Searchable }
import ./requests { Request }

// What a restriction can reach: a row of the catalog, a path, or some bytes under any name.
pub type Node = item(Text) | place(Text) | content(Content)

pub fn item_node(id: Str) -> Node { :item(id_key(id)) }
pub fn place_node(path: Str) -> Node { :place(place_key(path)) }

// All that one request restricts, whichever audience has it.
pub type Trace = Set<Node>

// The rule that a trace has to keep: nothing that has a restricted image in it is left out.
pub spec fn is_complete(reached: Trace, catalog: Catalog, files: [File]) -> Bool {
  (every item in catalog.items { is_complete_for_item(reached, item) })
    and every file in files { is_complete_for_file(reached, file) }
}

spec fn is_complete_for_item(reached: Trace, item: Item) -> Bool {
  is_restricted = reached.has(item_node(item.id))
  (every part in item.contains {
    if reached.has(item_node(part)) { is_restricted }
  })
    and (every source in item.crop_of { reached.has(item_node(source)) == is_restricted })
    and every path in item.files { reached.has(place_node(path)) == is_restricted }
}

spec fn is_complete_for_file(reached: Trace, file: File) -> Bool {
  if file.content() is some(content) {
    reached.has(:content(content)) == reached.has(:place(file.place))
  } else {
    true
  }
}

// If `from` is restricted, then so is `to`.
data Link { from: Node, to: Node }

spec fn follows(reached: Trace, links: [Link]) -> Bool {
  every link in links {
    if reached.has(link.from) { reached.has(link.to) }
  }
}

fn both_ways(first: Node, second: Node) -> List<Link> {
  [Link { from: first, to: second }, Link { from: second, to: first }]
}

// A restricted poster says nothing about the other images in it, but a crop's source has the whole
// crop in it.
fn links_of_item(item: Item) -> List<Link> {
  claim every reached: Trace {
    if follows(reached, result) { is_complete_for_item(reached, item) }
  }

  node = item_node(item.id)
  item.contains.map(part => Link { from: item_node(part), to: node })
    + item.crop_of.flat_map(source => both_ways(item_node(source), node))
    + item.files.flat_map(path => both_ways(place_node(path), node))
}

fn links_of_file(file: File) -> List<Link> {
  claim every reached: Trace {
    if follows(reached, result) { is_complete_for_file(reached, file) }
  }

  both_ways(:place(file.place), :content(file.content() else return []))
}

fn links_of(catalog: Catalog, files: [File]) -> List<Link> {
  claim every reached: Trace {
    if follows(reached, result) { is_complete(reached, catalog, files) }
  }

  catalog.items.flat_map(item => links_of_item(item)) + files.flat_map(file => links_of_file(file))
}

type Successors = Map<Node, List<Node>>

fn successors_in(next: Successors, node: Node) -> List<Node> { next.get(node) else [] }

fn successors_of(links: [Link]) -> Successors {
  claim every link in links { successors_in(result, link.from).has(link.to) }

  var next = Successors()
  for link in links { next.get_or_insert(link.from, []).push(link.to) }
  next
}

fn spread(starts: [Node], next: Successors) -> Trace {
  claim every start in starts { result.has(start) }
  claim every node in result {
    every to in successors_in(next, node) { result.has(to) }
  }

  graph.reachable(starts, node => successors_in(next, node))
}

// A text that may mention someone, and the node that it's about.
data Caption { node: Node, text: Searchable, is_sitter: Bool = false }

// Captions are the same for every request, and slow to make.
pub type Captions { all: List<Caption> }

pub fn Captions.of(catalog: Catalog, files: [File]) -> Captions {
  var all = List<Caption>()
  for item in catalog.items {
    node = item_node(item.id)
    for person in item.shows {
      all.push(Caption { node, text: Searchable(person), is_sitter: true })
    }

    for text in [item.id, item.title] + item.artists + item.files {
      all.push(Caption { node, text: Searchable(text) })
    }
  }

  for file in files {
    all.push(Caption { node: :place(file.place), text: Searchable(file.path) })
  }

  Captions { all }
}

// What a request restricts before any link is followed. A lifted one restricts nothing.
pub fn starts_of(request: Request, captions: Captions) -> List<Node> {
  claim if request.is_in_force() {
    every work in request.terms.scope.works { result.has(item_node(work)) }
  }

  if not request.is_in_force() { return [] }
  scope = request.terms.scope
  sitters = Names.of(scope.portraits)
  withheld = Names.of(scope.names)
  var starts = scope.works.map(work => item_node(work))
  for place in request.held.places { starts.push(:place(place)) }
  for content in request.held.contents { starts.push(:content(content)) }
  for caption in captions.all {
    if withheld.are_in(caption.text) or (caption.is_sitter and sitters.are_in(caption.text)) {
      starts.push(caption.node)
    }
  }

  starts
}

pub spec fn are_traces_of(
  traces: [Trace],
  starts: [List<Node>],
  catalog: Catalog,
  files: [File],
) -> Bool {
  traces.size == starts.size and every index, reached in traces {
    is_complete(reached, catalog, files) and every start in starts[index] { reached.has(start) }
  }
}

// Returns a trace for each list of starts.
fn trace(starts: [List<Node>], catalog: Catalog, files: [File]) -> List<Trace> {
  claim are_traces_of(result, starts, catalog, files)

  next = successors_of(links_of(catalog, files))
  starts.map(nodes => spread(nodes, next))
}

// Like `trace`, but it also fills in the digests that matter. An archive is too large to read for
// every preview, and a file can only be a copy of one that has the same size.
pub fn trace_and_read<E>(
  starts: [List<Node>],
  catalog: Catalog,
  edit files: List<File>,
  digest_of: fn(File) -> Text fails E,
) -> List<Trace> {
  claim if succeeds { are_traces_of(result, starts, catalog, files) }

  loop {
    traces = trace(starts, catalog, files)
    sizes = sizes_to_read(traces, files)
    if files.all(file => file.digest is not none or not sizes.has(file.size)) { return traces }
    for edit file in files {
      if file.digest is none and sizes.has(file.size) { file.digest = digest_of(file) }
    }
  }
}

// A stored file's size is among them, to tell whether the same bytes are already in its place.
fn sizes_to_read(traces: [Trace], files: [File]) -> Set<Int> {
  var sizes = Set<Int>(), places = Set<Text>()
  for reached in traces {
    for node in reached {
      match node {
        :item(_) => {}
        :place(place) => { places.add(place) }
        :content(content) => { sizes.add(content.size) }
      }
    }
  }

  for file in files {
    if file.is_stored() or places.has(file.place) { sizes.add(file.size) }
  }

  sizes
}
