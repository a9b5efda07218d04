// The wording of what the commands print, and of their own refusals. Any other module that refuses
// words that itself, and so does concerns.stet for a plan's `attention:` lines.
import time
import ./bookkeeping
import ./codes { code_of }
import ./decisions { Decision }
import ./files { File, Inventory }
import ./giveaways { Giveaways }
import ./moves { Progress }
import ./names { Name }
import ./plans { Plan }
import ./requests { Audiences, LiftRefusal, Register, Request, number_of }
import ./screen { Refusal, refusal }
import ./suspects { Suspects }

// A wrong command line exits with 2.
pub table Outcome | exit_code: u8 {
  done            | 0
  failed          | 1
  needs_attention | 3
}

pub data Report { lines: List<Text>, outcome: Outcome = :done }

fn message(line: Str) -> Report { Report { lines: [line] } }

const nothing_moved = "Nothing has moved yet: run preview."

pub fn set_up() -> Report {
  message("Done. Make a folder in shared/ for each audience, and fill in catalog.csv.")
}

// The people in a new request who match nothing, by their indexes, since a name can't be shown.
pub data Unmatched { portraits: List<Size> = [], names: List<Size> = [] }

pub fn recorded(index: Size, has_held_stored_files: Bool, unmatched: Unmatched) -> Report {
  var lines: List<Text> = ["Recorded request {number_of(index)}. {nothing_moved}"]
  if not has_held_stored_files {
    lines.push("It holds no file in the store until a preview succeeds.")
  }

  options = unmatched.portraits.map(at => "--portrait {at + 1}")
    + unmatched.names.map(at => "--name {at + 1}")
  with_concerns(lines, options.map(option => "{option} matches nothing, so check its spelling"))
}

pub fn lifted(index: Size, missing_files: Text?) -> Report {
  concerns: List<Text> = if missing_files is some(concern) { [concern] } else { [] }
  with_concerns(["Lifted request {number_of(index)}. {nothing_moved}"], concerns)
}

pub fn notice_set(index: Size, words: Str) -> Report {
  verb = if words.is_empty() { "Removed" } else { "Saved" }
  message(
    "{verb} the notice for request {number_of(index)}. No placeholder has changed yet: run preview."
  )
}

pub fn list_requests(register: Register, sought: Name?, today: time.Date) -> Report {
  giveaways = Giveaways.of(register.withheld_names())
  var lines = List<Text>()
  for index, request in register.requests {
    if sought is some(name) and not request.mentions(name) { continue }
    terms = request.terms
    lines.push("Request {number_of(index)}: {standing(request, today)}")
    lines.push("  recorded: {terms.recorded}")
    for work in terms.scope.works { lines.push("  work: {work}") }
    for person in terms.scope.portraits { lines.push("  portraits of: {person}") }
    for name in terms.scope.names { lines.push("  name: {name}") }
    lines.push("  withheld from: {describe_audiences(terms.audiences)}")
    for lifter in terms.lifters { lines.push("  may be lifted by: {lifter}") }
    if register.notice_of(index) is some(notice) {
      lines.push("  notice: {screen.safe_to_show(notice, giveaways)}")
    }
  }

  if not lines.is_empty() { return Report { lines } }
  message(
    if sought is none { "No requests have been recorded." } else { "No request has that name." }
  )
}

fn standing(request: Request, today: time.Date) -> Text {
  if request.lifting is some(lifting) { return "lifted on {lifting.on} by {lifting.by}" }
  review = request.terms.review else return "in force"
  if review <= today {
    "in force, review due since {review}"
  } else {
    "in force, review on {review}"
  }
}

fn describe_audiences(audiences: Audiences) -> Text {
  match audiences {
    :everyone => "everyone"
    :only(listed) => listed.join(", ")
  }
}

// Counts only, so that it says nothing about what's withheld, who asked or who may lift it.
pub fn public_report(register: Register, inventory: Inventory, today: time.Date) -> Report {
  var paths = Map<Text, Set<Text>>()
  for file in inventory.files {
    if file.is_stored() {
      paths.get_or_insert(file.audience() else "all audiences", Set()).add(file.path)
    }
  }

  var lines: List<Text> = [
    "Community requests as of {today}",
    "In force: {register.requests.count(request => request.is_in_force())}",
    "Lifted: {register.requests.count(request => not request.is_in_force())}",
  ]
  for audience in paths.keys().sorted() {
    lines.push("Withdrawn from {audience}: {paths[audience].size.with_noun("file", "files")}")
  }

  Report { lines }
}

// Every move that apply would make has a line.
spec fn lists_moves(lines: [Text], decisions: [Decision]) -> Bool {
  every decision in decisions {
    if decision.action is :withdraw | :restore | :drop_spare {
      describe_decision(decision) is some(line) and lines.has(line)
    }
  }
}

spec fn points_out(report: Report, concerns: [Text]) -> Bool {
  every concern in concerns {
    report.lines.has(attention(concern)) and report.outcome is :needs_attention
  }
}

pub fn preview(plan: Plan, found: [Suspects]) -> Report {
  claim lists_moves(result.lines, plan.decisions)
  claim points_out(result, plan.concerns)
  claim every index, suspects in found {
    if not suspects.is_empty() { points_out(result, [suspect_count(index, suspects)]) }
  }

  var lines = List<Text>()
  if plan.has_unfinished_apply { lines.push("The last apply didn't finish.") }
  for draft in plan.drafts { lines.push("discard   {draft}") }
  for index, request in plan.register.requests {
    if not request.is_in_force() { continue }
    count = plan.decisions.count(decision => decision.holders.has(index))
    lines.push("Request {number_of(index)} covers {count.with_noun("file", "files")}.")
  }

  lines.append(plan.decisions.filter_map(decision => describe_decision(decision)))
  prove lists_moves(lines, plan.decisions)  // This keeps the proof quick.
  for added in plan.placeholders.to_add() { lines.push("add       {added.path}") }
  for updated in plan.placeholders.to_update() { lines.push("update    {updated.path}") }
  for path in plan.placeholders.to_remove { lines.push("remove    {path}") }
  for folder in plan.placeholders.folders_to_remove { lines.push("remove    {folder}/") }
  only_remembers = not plan.has_work() and bookkeeping.has_new_named_bytes(plan)
  if only_remembers { lines.push("remember  named files") }
  var report = with_concerns(lines, plan.concerns + suspect_counts(found))
  report.lines.push(
    if plan.has_work() or only_remembers {
      "To do this, run: apply {code_of(plan)}"
    } else {
      "There's nothing to apply."
    }
  )
  report
}

pub fn list_suspects(found: [Suspects]) -> Report {
  var lines = List<Text>()
  for index, suspects in found {
    for path in suspects.keys().sorted() {
      lines.push("suspect   {path}  (request {number_of(index)}: {suspects[path].words})")
    }
  }

  if lines.is_empty() { return message("There are no suspects.") }
  with_concerns(lines, suspect_counts(found))
}

fn suspect_counts(found: [Suspects]) -> List<Text> {
  claim every index, suspects in found {
    if not suspects.is_empty() { result.has(suspect_count(index, suspects)) }
  }

  var concerns = List<Text>()
  for index, suspects in found {
    if not suspects.is_empty() { concerns.push(suspect_count(index, suspects)) }
  }

  concerns
}

fn suspect_count(index: Size, suspects: Suspects) -> Text {
  count = suspects.size.with_noun("suspect", "suspects")
  "request {number_of(index)} has {count} to include or clear"
}

pub fn included(index: Size, files: [File]) -> Report {
  message("Included {count_paths(files)} in request {number_of(index)}. {nothing_moved}")
}

pub fn cleared(index: Size, files: [File]) -> Report {
  message("Cleared {count_paths(files)} for request {number_of(index)}.")
}

fn count_paths(files: [File]) -> Text {
  Set.of(files.map(file => file.path)).size.with_noun("file", "files")
}

pub fn applied(plan: Plan, progress: Progress) -> Report {
  summary = "Withdrew {progress.withdrawn.with_noun("file", "files")}, and returned {progress.returned.with_commas()}."
  closed = progress.remade
    .filter(folder => folder.access is none)
    .map(folder => "couldn't keep who may open {folder.path}")
  var report = with_concerns([summary] + progress.failures, closed + plan.concerns)
  if not progress.failures.is_empty() { report.outcome = :failed }
  report
}

fn describe_decision(decision: Decision) -> Text? {
  claim if decision.action is :withdraw {
    result is some(line) and line.starts_with("withdraw  {decision.file.path}")
  }

  claim if decision.action is :restore | :drop_spare {
    result is some(line) and line.starts_with("return    {decision.file.path}")
  }

  path = decision.file.path
  match decision.action {
    :leave | :stuck(_) => none
    :withdraw => "withdraw  {path}  ({describe_holders(decision.holders)})"
    :keep => "keep      {path}  ({describe_holders(decision.holders)})"
    :restore => "return    {path}"
    :drop_spare => "return    {path}  (an identical file is there, so only one is kept)"
  }
}

fn describe_holders(holders: [Size]) -> Text {
  noun = if holders.size == 1 { "request" } else { "requests" }
  "{noun} {holders.map(index => "{number_of(index)}").join(", ")}"
}

fn attention(concern: Str) -> Text { "attention: {concern}" }

fn with_concerns(take lines: List<Text>, concerns: [Text]) -> Report {
  claim every line in old lines { result.lines.has(line) }
  claim points_out(result, concerns)

  for concern in concerns { lines.push(attention(concern)) }
  Report { lines, outcome: if concerns.is_empty() { :done } else { :needs_attention } }
}

pub fn unknown_time_zone() -> Refusal { refusal("the time zone isn't known") }

pub fn unknown_audience(audience: Str) -> Refusal {
  refusal("there's no folder for the audience {audience} in shared/")
}

pub fn unknown_work(work: Str) -> Refusal { refusal("no row of catalog.csv has the id {work}") }

pub fn unknown_request(number: Int) -> Refusal { refusal("there's no request {number}") }

pub fn not_in_force(number: Int) -> Refusal { refusal("request {number} has been lifted") }

pub fn lift_refused(number: Int, why: LiftRefusal) -> Refusal {
  refusal("can't lift request {number}: {why.reason}")
}

pub fn wrong_code() -> Refusal {
  refusal("that isn't the code of a preview as things stand now. Run preview again")
}
