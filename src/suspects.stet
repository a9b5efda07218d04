// Finds the files that a request may have missed. It starts from a finished plan, so nothing here
// can change what moves.
import ./catalogs { Catalog }
import ./centers { Center }
import ./decisions { Decision }
import ./files { File, place_key }
import ./hints { Hints }
import ./names { Searchable }
import ./pieces { each_appears_in }
import ./plans { Plan }
import ./requests { Request }
import ./stems { Stems }
import ./survey

const text_endings: List<Text> = [".txt", ".md", ".csv", ".html", ".htm", ".xml", ".svg", ".json"]

// The first that applies is the one that counts.
pub table Reason | words: Str {
  like_covered   | "like a covered file"
  may_name       | "may name the person"
  name_in_text   | "name in its text"
  unreadable     | "couldn't be read"
}

// One request's suspects, by their paths.
pub type Suspects = Map<Text, Reason>

// What a request in force looks for. `people` has its portraits as well as its names.
data Search { request: Size, names: Hints, people: Hints }

fn searches_for(requests: [Request]) -> List<Search> {
  var searches = List<Search>()
  for index, request in requests {
    if not request.is_in_force() { continue }
    scope = request.terms.scope
    searches.push(Search {
      request: index,
      names: Hints.of(scope.names),
      people: Hints.of(scope.names + scope.portraits),
    })
  }

  searches
}

// The indexes of some requests, for each path's key.
type RequestsByPlace = Map<Text, Set<Size>>

// A trace has all that its request would cover if it affected everyone.
fn covered_stems(plan: Plan) -> Stems {
  var reached = RequestsByPlace(), stems = Stems.new()
  for index, trace in plan.traces {
    for node in trace {
      if node is :place(place) { reached.get_or_insert(place, Set()).add(index) }
    }
  }

  for decision in plan.decisions {
    requests = reached.get(decision.file.place) else continue
    for index in requests { stems.add(decision.file.path, index) }
  }

  stems
}

// The files of the rows whose artist or shows has a hint.
fn hinted_by_rows(catalog: Catalog, searches: [Search]) -> RequestsByPlace {
  var hinted = RequestsByPlace()
  for item in catalog.items {
    artists = item.artists.map(artist => Searchable(artist))
    sitters = item.shows.map(sitter => Searchable(sitter))
    for search in searches {
      if artists.any(artist => search.names.are_in(artist))
          or sitters.any(sitter => search.people.are_in(sitter)) {
        for path in item.files {
          hinted.get_or_insert(place_key(path), Set()).add(search.request)
        }
      }
    }
  }

  hinted
}

// What was found out about a file: the first reason that each request has to look at it, and its
// digest if one of them has cleared its path.
data Evidence { reasons: Map<Size, Reason>, digest: Text? }

// Returns the evidence on each of the plan's files.
fn gather(center: Center, plan: Plan, catalog: Catalog) -> List<Evidence> {
  claim result.size == plan.decisions.size

  searches = searches_for(plan.register.requests)
  stems = covered_stems(plan)
  hinted = hinted_by_rows(catalog, searches)
  plan.decisions.map(decision => {
    var reasons = reasons_by_name(decision.file, searches, stems, hinted)
    if is_text(decision.file) {
      // A text is read only if that could make it a suspect.
      open = searches.filter(search => {
        request = plan.register.requests[search.request]
        not request.terms.scope.names.is_empty()
          and not reasons.has(search.request)
          and could_have_missed(search.request, request, decision)
      })

      if not open.is_empty() { search_text(center, decision.file, open, edit reasons) }
    }

    was_cleared = reasons.any((index, _) => {
      plan.register.requests[index].cleared.has(decision.file.place)
    })

    Evidence { reasons, digest: if was_cleared { try_digest(center, decision.file) } else { none } }
  })
}

fn try_digest(center: Center, file: File) -> Text? {
  file.digest else (survey.digest_of(center, file) catch _ { return none })
}

fn is_text(file: File) -> Bool {
  path = file.path.lower_ascii()
  text_endings.any(ending => path.ends_with(ending))
}

fn search_text(center: Center, file: File, searches: [Search], edit reasons: Map<Size, Reason>) {
  sought = searches.map(search => search.names)
  survey.each_line(center, file, line => {
    // Bytes that aren't UTF-8 become U+FFFD, which parts words as a space does.
    for at, appears in each_appears_in(sought, line.utf8_lossy()) {
      if appears { reasons[searches[at].request] = :name_in_text }
    }
  }) catch _ {
    for search in searches {
      if not reasons.has(search.request) { reasons[search.request] = :unreadable }
    }
  }
}

fn reasons_by_name(
  file: File,
  searches: [Search],
  stems: Stems,
  hinted: RequestsByPlace,
) -> Map<Size, Reason> {
  var reasons = Map<Size, Reason>()
  if searches.is_empty() { return reasons }
  path = Searchable(file.path)
  for search in searches {
    if search.people.are_in(path) { reasons[search.request] = :may_name }
  }

  if hinted.get(file.place) is some(requests) {
    for index in requests { reasons[index] = :may_name }
  }

  for index in stems.requests_like(file.path) { reasons[index] = :like_covered }
  reasons
}

fn could_have_missed(index: Size, request: Request, decision: Decision) -> Bool {
  request.is_in_force()
    and not decision.holders.has(index)
    and request.affects(decision.file.audience())
}

// The request has a reason to look at the file, and nobody has cleared it as it is now.
spec fn is_suspect(index: Int, request: Request, decision: Decision, evidence: Evidence) -> Bool {
  file = decision.file
  request.lifting is none
    and request.affects(file.audience())
    and (every holder in decision.holders { holder != index })
    and (any with_reason, _ in evidence.reasons { with_reason == index })
    and not any place, digests in request.cleared {
      place == file.place and evidence.digest is some(digest) and digests.has(digest)
    }
}

// Every suspect's path is listed, and no other.
spec fn lists(
  suspects: Suspects,
  index: Int,
  request: Request,
  decisions: [Decision],
  evidence: [Evidence],
) -> Bool {
  evidence.size == decisions.size
    and (every at, decision in decisions {
      if is_suspect(index, request, decision, evidence[at]) { suspects.has(decision.file.path) }
    })
    and every path, _ in suspects {
      any at, decision in decisions {
        decision.file.path == path and is_suspect(index, request, decision, evidence[at])
      }
    }
}

fn suspects_of(
  index: Size,
  request: Request,
  decisions: [Decision],
  evidence: [Evidence],
) -> Suspects {
  require evidence.size == decisions.size
  claim lists(result, index, request, decisions, evidence)

  var suspects = Suspects()
  for at, decision in decisions {
    invariant lists(suspects, index, request, decisions[..at], evidence[..at])

    reason = evidence[at].reasons.get(index) else continue
    if not could_have_missed(index, request, decision) { continue }
    if request.has_cleared(decision.file.place, evidence[at].digest) { continue }

    // The shared folder and the store may have several files at one path.
    edit listed = suspects.get_or_insert(decision.file.path, reason)
    if Int(reason) < Int(listed) { listed = reason }
  }

  suspects
}

// Returns the suspects of each request. The catalog is the one that the plan was made from.
pub fn find(center: Center, plan: Plan, catalog: Catalog) -> List<Suspects> {
  claim never uses files except [files.read]
  claim result.size == plan.register.requests.size
  claim any gather returned gathered {
    every index, request in plan.register.requests {
      lists(result[index], index, request, plan.decisions, gathered)
    }
  }

  evidence = gather(center, plan, catalog)
  var found = List<Suspects>()
  for index, request in plan.register.requests {
    found.push(suspects_of(index, request, plan.decisions, evidence))
  }

  found
}
