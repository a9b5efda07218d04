// Follows the catalog's links and identical files, from what a request names to all that has it.
import graph
import ./catalogs { Catalog, Item, id_key }
import ./files { Content, File, place_key }
import ./names { Name, Names, Searchable }
import ./requests { Request, Scope }

// What a restriction can reach: a row of the catalog, a path, or some bytes under any name.
pub type Node = item(Text) | place(Text) | content(Content)

pub fn item_node(id: Str) -> Node { :item(id_key(id)) }
pub fn place_node(path: Str) -> Node { :place(place_key(path)) }

// All that one request restricts, whichever audience has it.
pub type Trace = Set<Node>

// The rule that a trace has to keep: nothing that has a restricted image in it is left out.
pub spec fn is_complete(reached: Trace, catalog: Catalog, files: [File]) -> Bool {
  (every item in catalog.items { is_complete_for_item(reached, item) })
    and every file in files { is_complete_for_file(reached, file) }
}

spec fn is_complete_for_item(reached: Trace, item: Item) -> Bool {
  is_restricted = reached.has(item_node(item.id))
  (every part in item.contains {
    if reached.has(item_node(part)) { is_restricted }
  })
    and (every source in item.crop_of { reached.has(item_node(source)) == is_restricted })
    and every path in item.files { reached.has(place_node(path)) == is_restricted }
}

spec fn is_complete_for_file(reached: Trace, file: File) -> Bool {
  if file.content() is some(content) {
    reached.has(:content(content)) == reached.has(:place(file.place))
  } else {
    true
  }
}

// If `from` is restricted, then so is `to`.
data Link { from: Node, to: Node }

spec fn follows(reached: Trace, links: [Link]) -> Bool {
  every link in links {
    if reached.has(link.from) { reached.has(link.to) }
  }
}

fn both_ways(first: Node, second: Node) -> List<Link> {
  [Link { from: first, to: second }, Link { from: second, to: first }]
}

// A restricted poster says nothing about the other images in it, but a crop's source has the whole
// crop in it.
fn links_of_item(item: Item) -> List<Link> {
  claim every reached: Trace {
    if follows(reached, result) { is_complete_for_item(reached, item) }
  }

  node = item_node(item.id)
  item.contains.map(part => Link { from: item_node(part), to: node })
    + item.crop_of.flat_map(source => both_ways(item_node(source), node))
    + item.files.flat_map(path => both_ways(place_node(path), node))
}

fn links_of_file(file: File) -> List<Link> {
  claim every reached: Trace {
    if follows(reached, result) { is_complete_for_file(reached, file) }
  }

  both_ways(:place(file.place), :content(file.content() else return []))
}

fn links_of(catalog: Catalog, files: [File]) -> List<Link> {
  claim every reached: Trace {
    if follows(reached, result) { is_complete(reached, catalog, files) }
  }

  catalog.items.flat_map(item => links_of_item(item)) + files.flat_map(file => links_of_file(file))
}

type Successors = Map<Node, List<Node>>

fn successors_in(next: Successors, node: Node) -> List<Node> { next.get(node) else [] }

fn successors_of(links: [Link]) -> Successors {
  claim every link in links { successors_in(result, link.from).has(link.to) }

  var next = Successors()
  for link in links { next.get_or_insert(link.from, []).push(link.to) }
  next
}

fn spread(starts: [Node], next: Successors) -> Trace {
  claim every start in starts { result.has(start) }
  claim every node in result {
    every to in successors_in(next, node) { result.has(to) }
  }

  graph.reachable(starts, node => successors_in(next, node))
}

// A text that may mention someone, and the node that it's about.
data Caption { node: Node, text: Searchable, is_sitter: Bool = false }

// Captions are the same for every request, and slow to make.
pub type Captions { all: List<Caption> }

pub fn Captions.of(catalog: Catalog, files: [File]) -> Captions {
  claim every item in catalog.items { describe_item(result.all, item) }
  claim every file in files {
    has_caption(result.all, :place(file.place), file.path, false)
  }

  var all = List<Caption>()
  for done, item in catalog.items {
    invariant every earlier in catalog.items[..done] { describe_item(all, earlier) }

    all.append(captions_of(item))
  }

  all.append(files.map(file => Caption { node: :place(file.place), text: Searchable(file.path) }))
  Captions { all }
}

pub fn Captions.mention(self, name: Name) -> Bool {
  names = Names.of([name])
  @all.any(caption => names.are_in(caption.text))
}

pub fn Captions.show(self, person: Name) -> Bool {
  sitters = Names.of([person])
  @all.any(caption => caption.is_sitter and sitters.are_in(caption.text))
}

fn captions_of(item: Item) -> List<Caption> {
  claim describe_item(result, item)

  node = item_node(item.id)
  texts = [item.id, item.title] + item.artists + item.files
  item.shows.map(person => Caption { node, text: Searchable(person), is_sitter: true })
    + texts.map(text => Caption { node, text: Searchable(text) })
}

spec fn has_caption(captions: [Caption], node: Node, text: Str, is_sitter: Bool) -> Bool {
  any caption in captions {
    caption.node == node
      and caption.is_sitter == is_sitter
      and identical(caption.text, Searchable(text))
  }
}

spec fn describe_item(captions: [Caption], item: Item) -> Bool {
  node = item_node(item.id)
  has_caption(captions, node, item.id, false)
    and has_caption(captions, node, item.title, false)
    and (every artist in item.artists { has_caption(captions, node, artist, false) })
    and (every path in item.files { has_caption(captions, node, path, false) })
    and every person in item.shows { has_caption(captions, node, person, true) }
}

// What a request restricts before any link is followed. A lifted one restricts nothing.
fn starts_of(request: Request, captions: Captions) -> List<Node> {
  claim if request.is_in_force() {
    (every work in request.terms.scope.works { result.has(item_node(work)) })
      and (every place in request.held.places { result.has(:place(place)) })
      and (every content in request.held.contents { result.has(:content(content)) })
      and (every place in request.included.places { result.has(:place(place)) })
      and every content in request.included.contents { result.has(:content(content)) }
  }

  claim if request.is_in_force() {
    every caption in captions.all {
      if Names.of(request.terms.scope.names).are_in(caption.text)
          or (caption.is_sitter and Names.of(request.terms.scope.portraits).are_in(caption.text)) {
        result.has(caption.node)
      }
    }
  }

  if not request.is_in_force() { return [] }
  scope = request.terms.scope
  sitters = Names.of(scope.portraits)
  withheld = Names.of(scope.names)
  var starts = scope.works.map(work => item_node(work))
  for place in request.held.places { starts.push(:place(place)) }
  for content in request.held.contents { starts.push(:content(content)) }
  for place in request.included.places { starts.push(:place(place)) }
  for content in request.included.contents { starts.push(:content(content)) }
  for caption in captions.all {
    if withheld.are_in(caption.text) or (caption.is_sitter and sitters.are_in(caption.text)) {
      starts.push(caption.node)
    }
  }

  starts
}

spec fn are_traces_of(
  traces: [Trace],
  starts: [List<Node>],
  catalog: Catalog,
  files: [File],
) -> Bool {
  traces.size == starts.size and every index, reached in traces {
    is_complete(reached, catalog, files) and every start in starts[index] { reached.has(start) }
  }
}

// Returns a trace for each list of starts.
fn trace(starts: [List<Node>], catalog: Catalog, files: [File]) -> List<Trace> {
  claim are_traces_of(result, starts, catalog, files)

  next = successors_of(links_of(catalog, files))
  starts.map(nodes => spread(nodes, next))
}

// Only their digests may differ.
pub spec fn are_same_files(was: [File], now: [File]) -> Bool {
  was.size == now.size and every index, file in now {
    file.path == was[index].path
      and file.place == was[index].place
      and file.batch == was[index].batch
      and file.size == was[index].size
      and file.is_placeholder == was[index].is_placeholder
  }
}

// No file was left unread if it's restricted, or is the size of some restricted bytes.
spec fn has_read_enough(reached: Trace, files: [File]) -> Bool {
  every file in files {
    if file.digest is none {
      not reached.has(:place(file.place)) and every node in reached {
        if node is :content(content) { content.size != file.size }
      }
    }
  }
}

// Like `trace`, but it also fills in the digests that matter. An archive is too large to read for
// every preview, and a file can only be a copy of one that has the same size.
fn trace_and_read<E>(
  starts: [List<Node>],
  catalog: Catalog,
  edit files: List<File>,
  digest_of: fn(File) -> Text fails E,
) -> List<Trace> {
  claim if succeeds { are_traces_of(result, starts, catalog, files) }
  claim are_same_files(old files, files)
  claim if succeeds {
    every reached in result { has_read_enough(reached, files) }
  }

  loop {
    traces = trace(starts, catalog, files)
    sizes = sizes_to_read(traces, files)
    if files.all(file => file.digest is not none or not sizes.has(file.size)) { return traces }
    for edit file in files {
      if file.digest is none and sizes.has(file.size) { file.digest = digest_of(file) }
    }
  }
}

spec fn is_noted(node: Node, places: Set<Text>, sizes: Set<Int>) -> Bool {
  match node {
    :item(_) => true
    :place(place) => places.has(place)
    :content(content) => sizes.has(content.size)
  }
}

// A stored file's size is among them, to tell whether the same bytes are already in its place.
fn sizes_to_read(traces: [Trace], files: [File]) -> Set<Int> {
  claim every reached in traces {
    every file in files {
      if reached.has(:place(file.place)) { result.has(file.size) }
    }
  }

  claim every reached in traces {
    every node in reached {
      if node is :content(content) { result.has(content.size) }
    }
  }

  var sizes = Set<Int>(), places = Set<Text>()
  for done, reached in traces {
    invariant every earlier in traces[..done] {
      every node in earlier { is_noted(node, places, sizes) }
    }

    for node in reached {
      match node {
        :item(_) => {}
        :place(place) => { places.add(place) }
        :content(content) => { sizes.add(content.size) }
      }
    }
  }

  for file in files {
    if file.is_stored() or places.has(file.place) { sizes.add(file.size) }
  }

  sizes
}

spec fn mentions(text: Str, names: [Name]) -> Bool { Names.of(names).appear_in(text) }

spec fn is_about(item: Item, scope: Scope) -> Bool {
  mentions(item.id, scope.names)
    or mentions(item.title, scope.names)
    or (any artist in item.artists { mentions(artist, scope.names) })
    or (any path in item.files { mentions(path, scope.names) })
    or any person in item.shows {
      mentions(person, scope.names) or mentions(person, scope.portraits)
    }
}

// The trace has all that the request asks for, holds or includes, and all that has one of those
// images in it.
pub spec fn is_trace_of(reached: Trace, request: Request, catalog: Catalog, files: [File]) -> Bool {
  scope = request.terms.scope
  (every work in scope.works { reached.has(item_node(work)) })
    and (every place in request.held.places { reached.has(:place(place)) })
    and (every content in request.held.contents { reached.has(:content(content)) })
    and (every place in request.included.places { reached.has(:place(place)) })
    and (every content in request.included.contents { reached.has(:content(content)) })
    and (every item in catalog.items {
      if is_about(item, scope) { reached.has(item_node(item.id)) }
    })
    and (every file in files {
      if mentions(file.path, scope.names) { reached.has(:place(file.place)) }
    })
    and is_complete(reached, catalog, files)
    and has_read_enough(reached, files)
}

// Returns a trace for each request, and fills in the digests that matter.
pub fn trace_requests<E>(
  requests: [Request],
  catalog: Catalog,
  edit files: List<File>,
  digest_of: fn(File) -> Text fails E,
) -> List<Trace> {
  claim are_same_files(old files, files)
  claim if succeeds {
    result.size == requests.size and every index, request in requests {
      if request.is_in_force() { is_trace_of(result[index], request, catalog, files) }
    }
  }

  captions = Captions.of(catalog, files)
  starts = requests.map(request => starts_of(request, captions))
  trace_and_read(starts, catalog, edit files, digest_of)
}
