// artkeep CENTER COMMAND
//
// Withdraws an art center's images from its shared folders at a community's request, and returns
// them once every request that covers them has been lifted.
import cli
import io
import system
import time
import unicode
import zone
import ./bookkeeping
import ./catalogs { Catalog }
import ./centers { Center }
import ./codes { code_of }
import ./concerns { missing_from }
import ./judging
import ./moves
import ./names { Name }
import ./plans { Plan }
import ./recognition { KnownWords }
import ./reports { Report, Unmatched }
import ./requests {
  Label, LiftRefusal, Lifters, Lifting, Notice, Register, Request, Scope, Terms, keeps_holds,
  keeps_terms,
}
import ./screen { Refusal }
import ./survey
import ./suspects { Suspects }
import ./tracing { Captions }

// Only the command lift ends a request.
claim never uses Register.lift except [lift]

// Only staff include or clear a file.
claim never uses Register.include except [include]
claim never uses Register.clear except [clear]

// Only staff give a request its notice.
claim never uses Register.set_notice except [set_notice]

// Whatever a command saves keeps every request that it read, and all that they hold or include. One
// ends only if the command line lifts it by number, in the name of a person whom it lists.
claim before centers.encode(now) {
  every Center.open returned center {
    was = center.register
    keeps_terms(was, now) and keeps_holds(was, now) and every index, request in was.requests {
      now.requests[index].lifting == request.lifting or is_lifted_as_typed(index + 1, request)
    }
  }
}

spec fn is_lifted_as_typed(number: Int, request: Request) -> Bool {
  request.is_in_force() and any cli.read<Options> returned options {
    options.command is :lift(typed, asked)
      and typed == number
      and request.may_be_lifted_by(asked.by)
  }
}

// Nothing else is written, and only a plan moves or deletes a file.
claim never uses files except [
  files.read,
  centers.set_up,
  Center.open,
  Center.change_register,
  Center.sync_register,
  survey.sync_folders,
  moves.carry_out,
]

// A plan is carried out only if its own code was typed.
claim before moves.carry_out(_, plan) {
  any cli.read<Options> returned options {
    options.command is :apply(code) and code_of(plan) == code
  }
}

// Apart from the help, mistakes in the command line and a note of waiting, all output is masked.
claim never uses Console except [screen.print, cli.read, cli.report]
claim never uses Stdout except [screen.print, cli.read, cli.report]
claim never uses Stderr except [screen.print_errors, cli.read, cli.report]
claim never uses Log except [screen.print_errors, cli.report, centers.take_turn]

// The mask gets every name in the register, and those that are about to be recorded.
claim before screen.print(_, withheld) { has_every_name(withheld) }
claim before screen.print_errors(_, withheld) { has_every_name(withheld) }

// These are the mistakes in which cli would quote what was typed.
claim before cli.report(mistake) { mistake.reason is not :unknown_command | :unknown_option }

spec fn has_every_name(withheld: [Name]) -> Bool {
  (every Center.open returned center {
    every request in center.register.requests {
      if request.is_in_force() {
        every name in request.terms.scope.names { withheld.has(name) }
      }
    }
  })
    and every cli.read<Options> returned options {
      if options.command is :record(asked) {
        every name in asked.names { withheld.has(name) }
      }
    }
}

// Withdraws images at a community's request, and returns them when every request is lifted.
data Options {
  center: cli.File,  // the center's folder
  command: Command,
}

type Command =
  | init                                 // set up the center's folder
  | record(RecordOptions)                // record a request
  | preview                              // show what would be withdrawn and returned
  | apply(code: Text)                    // do what the preview with this code showed
  | suspects                             // list the files that a request may have missed
  | include(request: Int, paths: Paths)  // add files, or a folder's suspects, to a request
  | clear(request: Int, paths: Paths)    // record that these suspects are fine
  | notice(request: Int, text: Notice)   // show a family's words in a request's placeholders
  | lift(request: Int, LiftOptions)      // record that a request has been lifted
  | requests(RequestsOptions)            // list the requests, for staff
  | report                               // print a summary that can be made public

type Paths = List<Text> where it.size > 0, "is needed"

data RecordOptions {
  works: List<Label>,      // withdraw the catalog item with this id
  portraits: List<Name>,   // withdraw the items that show this person
  names: List<Name>,       // withhold this name, and withdraw what mentions it
  audiences: List<Label>,  // withdraw them from this folder in shared/
  everyone: Bool,          // withdraw them from every audience
  lifters: Lifters,        // a person who may lift the request
  review: time.Date?,      // when to talk about it again, which lifts nothing
}
  where not (works.is_empty() and portraits.is_empty() and names.is_empty()),
    "give a --work, a --portrait or a --name",
    everyone == audiences.is_empty(), "give either --audience or --everyone"

data LiftOptions {
  by: Name,  // the person who lifted it
}

data RequestsOptions {
  name: Name?,  // list only the requests that were recorded with this name
}

Options is cli.Cli { center as "CENTER", command as "COMMAND" }

RecordOptions is cli.Cli {
  works as "--work ID"
  portraits as "--portrait PERSON"
  names as "--name NAME"
  audiences as "--audience FOLDER"
  lifters as "--lifter PERSON"
}

LiftOptions is cli.Cli { by as "--by PERSON" }
RequestsOptions is cli.Cli { name as "--name NAME" }

fn today() -> time.Date {
  local = zone.local(system.time_zone()) catch _ { fail reports.unknown_time_zone() }
  local.to_local(Clock.now()).date
}

// Returns the index of the request with this number.
fn request_in_force(register: Register, number: Int) -> Size {
  claim succeeds
    == (1 <= number <= register.requests.size and register.requests[number - 1].is_in_force())
  claim if succeeds { result == number - 1 }

  index = register.index_of(number) else fail reports.unknown_request(number)
  if not register.requests[index].is_in_force() { fail reports.not_in_force(number) }
  index
}

spec fn is_as_asked(terms: Terms, options: RecordOptions) -> Bool {
  terms.scope.works == options.works
    and terms.scope.portraits == options.portraits
    and terms.scope.names == options.names
    and terms.lifters == options.lifters
    and match terms.audiences {
      :everyone => options.everyone
      :only(listed) => not options.everyone and listed == options.audiences
    }
}

fn record(take center: Center, options: RecordOptions) -> Report {
  claim before Register.record(_, terms) { is_as_asked(terms, options) }

  known = center.audiences()
  for audience in options.audiences {
    if not known.any(folder => requests.is_same_name(folder, audience)) {
      fail reports.unknown_audience(audience)
    }
  }

  // A request about a person can be recorded even while the catalog needs mending.
  if not options.works.is_empty()
      and center.catalog().unknown(options.works).first() is some(work) {
    fail reports.unknown_work(work)
  }

  terms = Terms {
    scope: Scope { works: options.works, portraits: options.portraits, names: options.names },
    audiences: if options.everyone { :everyone } else { :only(options.audiences) },
    lifters: options.lifters,
    recorded: today(),
    review: options.review,
  }

  index = center.change_register((edit register) => register.record(terms))

  // The request stands even if no plan can be made. The preview will say what's wrong.
  var has_held_stored_files = true
  {
    if not survey.is_store_empty(center) {
      hold_stored_files(edit center, make_plan(center, center.catalog()))
    }
  } catch _ {
    has_held_stored_files = false
  }

  unmatched = unmatched_people(center, options) catch _ { Unmatched {} }
  reports.recorded(index, has_held_stored_files, unmatched)
}

// A mistyped person would look like success.
fn unmatched_people(center: Center, options: RecordOptions) -> Unmatched {
  var unmatched = Unmatched {}
  if options.portraits.is_empty() and options.names.is_empty() { return unmatched }
  captions = Captions.of(center.catalog(), survey.take_inventory(center).files)
  for index, person in options.portraits {
    if not captions.show(person) { unmatched.portraits.push(index) }
  }

  for index, name in options.names {
    if not captions.mention(name) { unmatched.names.push(index) }
  }

  unmatched
}

fn lift(take center: Center, number: Int, person: Name) -> Report {
  lifting = Lifting { by: person, on: today() }
  index = center.register.index_of(number) else fail reports.lift_refused(number, :no_such_request)
  center.change_register((edit register) => register.lift(index, lifting)) catch LiftRefusal(why) {
    fail reports.lift_refused(number, why)
  }

  // The lift stands even if the folders can't be read.
  inventory = survey.take_inventory(center) catch _ { return reports.lifted(index, none) }
  reports.lifted(index, missing_from(index, center.register.requests[index], inventory.places()))
}

// Reads the folders, and plans for a register that needn't have been saved.
fn plan_for(register: Register, center: Center, catalog: Catalog, known: KnownWords) -> Plan {
  inventory = survey.take_inventory_with(center, known)
  Plan(register, catalog, inventory, file => survey.digest_of(center, file))
}

// The plan that `preview` shows and `apply` carries out.
fn make_plan(center: Center, catalog: Catalog) -> Plan {
  claim if succeeds { identical(result.register, center.register) }

  recognition.plan_knowing_its_own_words(center.register, known => {
    plan_for(center.register, center, catalog, known)
  })
}

// Saves which requests cover each stored file, so that no later edit of the catalog can return it.
fn hold_stored_files(edit center: Center, plan: Plan) {
  proved require identical(plan.register, center.register)
  claim if succeeds {
    bookkeeping.are_held(plan.decisions, :stored_files, center.register)
  }

  if bookkeeping.has_new_holds_in_store(plan) {
    center.change_register(
      (edit register) => bookkeeping.hold_files(plan, edit register, :stored_files)
    )
  } else {
    center.sync_register()
  }
}

fn preview(take center: Center) -> Report {
  // What it says that it keeps is held first.
  claim before reports.preview(shown, _) {
    any hold_stored_files(_, plan) returned _ { identical(plan, shown) }
  }

  // The suspects that it counts are that plan's.
  claim before reports.preview(shown, counted) {
    any suspects.find(_, plan, _) returned found {
      identical(plan, shown) and identical(found, counted)
    }
  }

  catalog = center.catalog()
  plan = make_plan(center, catalog)
  hold_stored_files(edit center, plan)
  reports.preview(plan, suspects.find(center, plan, catalog))
}

fn apply(take center: Center, code: Str) -> Report {
  plan = make_plan(center, center.catalog())
  if code_of(plan) != code { fail reports.wrong_code() }
  reports.applied(plan, moves.carry_out(center, plan))
}

// Each request's suspects, and what they were found from.
data Findings { catalog: Catalog, plan: Plan, suspects: List<Suspects> }

fn find_suspects(center: Center) -> Findings {
  catalog = center.catalog()
  plan = make_plan(center, catalog)
  Findings { suspects: suspects.find(center, plan, catalog), catalog, plan }
}

fn list_suspects(center: Center) -> Report {
  claim never uses files except [files.read, survey.sync_folders]

  reports.list_suspects(find_suspects(center).suspects)
}

fn include(take center: Center, number: Int, paths: [Text]) -> Report {
  // One save has the files, and holds all that the requests then cover in the store.
  claim before centers.encode(saved) {
    any survey.with_digests returned chosen {
      saved.includes(number - 1, chosen)
        and any Plan.new returned planned {
          planned.register.includes(number - 1, chosen)
            and bookkeeping.are_held(planned.decisions, :stored_files, saved)
        }
    }
  }

  claim if succeeds { Center.change_register returned _ }

  index = request_in_force(center.register, number)
  found = find_suspects(center)
  suspected = found.suspects[index]
  files = survey.with_digests(center, judging.files_to_include(paths, found.plan, index, suspected))
  judging.check_still_suspected(files, center.register.requests[index], suspected)

  // The files may have crops or copies in the store. Those are held in the same save, which takes a
  // second plan. It's never shown or carried out, so it needn't know the words that it would write.
  var widened = copy center.register
  widened.include(index, files)
  next = plan_for(widened, center, found.catalog, KnownWords.of(widened))
  center.change_register((edit register) => {
    register.include(index, files)
    bookkeeping.hold_files(next, edit register, :stored_files)
  })

  reports.included(index, files)
}

fn clear(take center: Center, number: Int, paths: [Text]) -> Report {
  claim before centers.encode(saved) { requests.only_clears((old center).register, saved) }

  index = request_in_force(center.register, number)
  found = find_suspects(center)
  suspected = found.suspects[index]
  files = survey.with_digests(center, judging.files_to_clear(paths, found.plan, index, suspected))
  center.change_register((edit register) => register.clear(index, files))
  reports.cleared(index, files)
}

fn set_notice(take center: Center, number: Int, text: Notice) -> Report {
  // The requests are all of the register that `trace_requests` and `decide` are given.
  claim before centers.encode(saved) { identical(saved.requests, (old center).register.requests) }

  index = request_in_force(center.register, number)
  words = unicode.trim(text)
  center.change_register((edit register) => register.set_notice(index, words))
  reports.notice_set(index, words)
}

fn open(path: Path, edit withheld: List<Name>) -> Center {
  center = Center.open(path)
  withheld.extend(center.register.withheld_names())
  center
}

// Adds to `withheld` as soon as it learns of a name, so that a failure is masked too.
fn run(path: Path, command: Command, edit withheld: List<Name>) -> Report {
  match command {
    :init => {
      centers.set_up(path)
      reports.set_up()
    }
    :record(options) => {
      withheld.extend(options.names)
      record(open(path, edit withheld), options)
    }
    :preview => preview(open(path, edit withheld))
    :apply(code) => apply(open(path, edit withheld), code)
    :suspects => list_suspects(open(path, edit withheld))
    :include(number, paths) => include(open(path, edit withheld), number, paths)
    :clear(number, paths) => clear(open(path, edit withheld), number, paths)
    :notice(number, text) => set_notice(open(path, edit withheld), number, text)
    :lift(number, options) => lift(open(path, edit withheld), number, options.by)
    :report => {
      center = open(path, edit withheld)
      reports.public_report(center.register, survey.take_inventory(center), today())
    }
    :requests(options) =>
      reports.list_requests(open(path, edit withheld).register, options.name, today())
  }
}

// With a wrong command line there's no telling which center's names to mask. These are the two
// mistakes that cli would quote.
fn without_quotes(take mistake: cli.Error) -> cli.Error {
  place = if mistake.position is some(index) { " in argument {index + 1}" } else { "" }
  match mistake.reason {
    :unknown_command => cli.invalid("artkeep", "unknown command{system.unquoted_line(place)}")
    :unknown_option => cli.invalid("artkeep", "unknown option{system.unquoted_line(place)}")
    else => mistake
  }
}

fn main() -> u8 {
  options = cli.read<Options>("artkeep", reject_repeats: true) catch e {
    return cli.report(without_quotes(e))
  }

  var withheld = List<Name>()
  report = run(options.center.path(), options.command, edit withheld) catch e {
    reasons = match e {
      Refusal(refused) => refused.lines
      io.Error(error) => [screen.describe(error)]
    }

    screen.print_errors(reasons, withheld)
    return reports.Outcome.failed.exit_code
  }

  screen.print(report.lines, withheld)
  report.outcome.exit_code
}
