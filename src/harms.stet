// What must never happen to the people who ask, said without the traces. `Plan.new` claims what
// each of these requires.
part of plans

import ./catalogs { Item }
import ./files { Content }
import ./placeholders { Placeholder }
import ./requests { Label }
import ./tracing { item_node, place_node }

// The request keeps the file out of shared/, unless it doesn't affect the file's audience.
spec fn Plan.withholds(self, index: Int, decision: Decision) -> Bool {
  0 <= index < @register.requests.size
    and if @register.requests[index].affects(decision.file.audience()) {
      decision.holders.has(index) and decision.action is :withdraw | :keep
    }
}

spec fn has_image_of(item: Item, id: Str) -> Bool {
  item_node(item.id) == item_node(id)
    or (any source in item.crop_of { item_node(source) == item_node(id) })
    or any part in item.contains { item_node(part) == item_node(id) }
}

spec fn is_file_of(file: File, item: Item) -> Bool {
  any path in item.files { place_node(path) == :place(file.place) }
}

// Two files of one size are told apart only by reading both.
spec fn could_be_copy(file: File, original: File) -> Bool {
  file.size == original.size
    and file.size != 0
    and (file.digest is none or original.digest is none or file.digest == original.digest)
}

pub proof fn no_restricted_work_is_shown(
  plan: Plan,
  catalog: Catalog,
  index: Size,
  work: Label,
  item: Item,
  decision: Decision,
) {
  require plan.is_traced_in(catalog), catalog.items.has(item), plan.decisions.has(decision)
  require index < plan.register.requests.size, plan.register.requests[index].is_in_force()
  require plan.register.requests[index].terms.scope.works.has(work)
  require has_image_of(item, work), is_file_of(decision.file, item)
  claim plan.withholds(index, decision)

  reached = plan.traces[index]
  prove is_trace_of(reached, plan.register.requests[index], catalog, plan.files())
  prove reached.has(:place(decision.file.place))
}

pub proof fn no_copy_is_shown(
  plan: Plan,
  catalog: Catalog,
  index: Size,
  original: Decision,
  decision: Decision,
) {
  require plan.is_traced_in(catalog), plan.decisions.has(original), plan.decisions.has(decision)
  require original.holders.has(index), could_be_copy(decision.file, original.file)
  claim plan.withholds(index, decision)
}

// However the request came to cover an image, it covers the crops and posters that have it.
pub proof fn no_crop_or_poster_is_shown(
  plan: Plan,
  catalog: Catalog,
  index: Size,
  source: Item,
  original: Decision,
  item: Item,
  decision: Decision,
) {
  require plan.is_traced_in(catalog), catalog.items.has(source), catalog.items.has(item)
  require plan.decisions.has(original), is_file_of(original.file, source)
  require plan.decisions.has(decision), is_file_of(decision.file, item)
  require original.holders.has(index), has_image_of(item, source.id)
  claim plan.withholds(index, decision)

  reached = plan.traces[index]
  prove is_trace_of(reached, plan.register.requests[index], catalog, plan.files())
  prove reached.has(:place(original.file.place))
  prove reached.has(item_node(item.id))
  prove reached.has(:place(decision.file.place))
}

// So there are bytes for `apply` to remember, whichever audience has the file.
pub proof fn no_named_file_is_unread(
  plan: Plan,
  catalog: Catalog,
  index: Size,
  decision: Decision,
) {
  require plan.is_traced_in(catalog), plan.decisions.has(decision)
  require index < plan.register.requests.size, plan.register.requests[index].is_in_force()
  require Names.of(plan.register.requests[index].terms.scope.names).appear_in(decision.file.path)
  claim decision.file.digest is not none
}

// Bytes that a request has remembered are withheld wherever they've been moved to.
pub proof fn no_remembered_bytes_are_shown(
  plan: Plan,
  catalog: Catalog,
  index: Size,
  content: Content,
  decision: Decision,
) {
  require plan.is_traced_in(catalog), plan.decisions.has(decision)
  require index < plan.register.requests.size, plan.register.requests[index].is_in_force()
  require plan.register.requests[index].held.contents.has(content)
  require decision.file.size == content.size, content.size != 0
  require decision.file.digest is none or decision.file.digest == content.digest
  claim plan.withholds(index, decision)
}

// A file that staff have included is withheld at its path, and wherever its bytes have been moved
// to.
pub proof fn no_included_file_is_shown(
  plan: Plan,
  catalog: Catalog,
  index: Size,
  original: File,
  decision: Decision,
) {
  require plan.is_traced_in(catalog), plan.decisions.has(decision)
  require plan.register.includes(index, [original]), plan.register.requests[index].is_in_force()
  require decision.file.place == original.place
    or (original.digest is not none and could_be_copy(decision.file, original))
  claim plan.withholds(index, decision)
}

// This one holds whatever the catalog says.
pub proof fn no_held_file_comes_back(plan: Plan, index: Size, decision: Decision) {
  require plan.decisions.has(decision)
  require index < plan.register.requests.size, plan.register.requests[index].is_in_force()
  require plan.register.requests[index].held.places.has(decision.file.place)
  claim plan.withholds(index, decision)
}

// A placeholder's notices are those of its holders, so a family's words go when they lift their
// request, and stay out of the audiences that it doesn't affect.
pub proof fn no_stray_notice_is_shown(plan: Plan, placeholder: Placeholder, index: Size) {
  require plan.placeholders.wanted.has(placeholder), placeholder.holders.has(index)
  claim index < plan.register.requests.size and plan.register.requests[index].lifting is none
  claim cover_files_below(placeholder.holders, placeholder.path, plan.decisions)
  claim every decision in plan.decisions {
    if decision.holders.has(index) {
      plan.register.requests[index].affects(decision.file.audience())
        and decision.action is :withdraw | :keep
    }
  }
}
