// All that has to change for the folders to agree with the requests, and what staff should look at.
part harms

import ./catalogs { Catalog }
import ./concerns { find_concerns, points_out_missing }
import ./decisions { Decision, are_holders, decide, follows_requests, has_consent }
import ./files { File, Inventory }
import ./names { Names }
import ./placeholders { cover_files_below }
import ./requests { Register }
import ./screen { Refusal }
import ./tracing { Trace, are_same_files, is_trace_of }

pub type Plan {
  pub readonly register: Register,
  pub readonly decisions: List<Decision>,
  pub readonly placeholders: placeholders.Changes,
  pub readonly concerns: List<Text>,
  pub readonly drafts: List<Text>,
  pub readonly has_unfinished_apply: Bool,
  pub readonly traces: List<Trace>,
}
  claim @traces.size == @register.requests.size
  claim every decision in @decisions {
    follows_requests(decision, @register.requests, @traces)
      and are_holders(decision.holders, decision.file, @register.requests, @traces)
  }
  claim every decision in @decisions {
    if decision.action.leaves_store() { has_consent(decision.file, @register.requests) }
  }
  claim every placeholder in @placeholders.wanted {
    cover_files_below(placeholder.holders, placeholder.path, @decisions)
  }

pub spec fn Plan.files(self) -> [File] { @decisions.map(decision => decision.file) }

// Each request in force has a trace of its own terms.
pub spec fn Plan.is_traced_in(self, catalog: Catalog) -> Bool {
  @traces.size == @register.requests.size and every index, request in @register.requests {
    if request.is_in_force() { is_trace_of(@traces[index], request, catalog, @files()) }
  }
}

pub fn Plan.new<E>(
  register: Register,
  catalog: Catalog,
  take inventory: Inventory,
  digest_of: fn(File) -> Text fails E,
) -> Plan {
  claim if succeeds {
    identical(result.register, register) and result.is_traced_in(catalog)
  }

  claim if succeeds {
    points_out_missing(result.concerns, register, result.files())
  }

  claim if succeeds { are_same_files((old inventory).files, result.files()) }
  claim if succeeds {
    every placeholder in result.placeholders.wanted {
      withheld = Names.of(register.withheld_names())
      not withheld.appear_in(placeholder.path) and not withheld.appear_in(placeholder.words)
    }
  }

  check_works(register, catalog)
  traces = tracing.trace_requests(register.requests, catalog, edit inventory.files, digest_of)
  decisions = decide(register.requests, traces, inventory)
  concerns = find_concerns(register, catalog, inventory, traces, decisions)
  Plan {
    register,
    decisions,
    placeholders: placeholders.plan(register, decisions, inventory),
    concerns,
    drafts: inventory.drafts,
    has_unfinished_apply: inventory.has_unfinished_apply,
    traces,
  }
}

// Whether an apply would do anything but save the register.
pub fn Plan.has_work(self) -> Bool {
  @has_unfinished_apply
    or not @placeholders.is_empty()
    or @decisions.any(decision => decision.action is :withdraw or decision.action.leaves_store())
}

// Without a work's row there's no telling what its request covers, so nothing is safe to return.
fn check_works(register: Register, catalog: Catalog) {
  works = register.requests
    .filter(request => request.is_in_force())
    .flat_map(request => copy request.terms.scope.works)
  lines = catalog.unknown(works)
    .map(work => "a request covers {work}, so catalog.csv needs a row with that id")
  if not lines.is_empty() { fail Refusal { lines } }
}
