// Runs commands in a scene's center, and says what some of them should print.
import sim
import server/scenarios { CommandResult, main_host, run_command, write_file }

fn output_of_success(result: CommandResult) -> Text {
  expect (result.exit_code, result.stderr) == (0, "")
  result.stdout
}

pub fn succeed(arguments: Str) -> Text { output_of_success(run_command("c {arguments}")) }

pub fn run_without_changes(arguments: Str) -> CommandResult {
  before = main_host().edit_disk(disk => copy disk.files)
  result = run_command("c {arguments}")
  expect main_host().edit_disk(disk => copy disk.files) == before
  result
}

pub fn refused(message: Str) -> CommandResult {
  CommandResult { exit_code: 1, stderr: "artkeep: {message}\n" }
}

pub fn after_record(number: Int, unmatched: [Text]) -> CommandResult {
  lines = unmatched.map(option => "attention: {option} matches nothing, so check its spelling\n")
  CommandResult {
    exit_code: if unmatched.is_empty() { 0 } else { 3 },
    stdout: "Recorded request {number}. Nothing has moved yet: run preview.\n{lines.join("")}",
  }
}

// Records a request whose first option's person is nowhere to be found.
pub fn record_unmatched(option: Str, arguments: Str) {
  number = succeed("requests").count("  recorded: ") + 1
  expect run_command("c record {option} {arguments}") == after_record(number, ["{option} 1"])
}

pub fn lift_requests(first: Int, last: Int) {
  for number in first..=last { _ = succeed("lift {number} --by Tom") }
}

pub fn after_include(count: Str, number: Int) -> Text {
  "Included {count} in request {number}. Nothing has moved yet: run preview.\n"
}

pub fn after_notice(verb: Str, number: Int) -> Text {
  "{verb} the notice for request {number}. No placeholder has changed yet: run preview.\n"
}

pub fn give_notice(number: Int, text: Str) {
  expect succeed("notice {number} '{text}'") == after_notice("Saved", number)
}

pub fn concerns() -> List<Text> {
  result = run_command("c preview")
  expect result.exit_code == 3
  result.stdout.lines().filter_map(line => line.strip_prefix("attention: ").map(rest => copy rest))
}

// What `suspects` lists, each as "PATH  (request N: REASON)".
pub fn listed_suspects() -> List<Text> {
  result = run_without_changes("suspects")
  listed = result.stdout.lines().filter_map(line => copy try line.strip_prefix("suspect   "))
  expect (result.exit_code, result.stderr) == (if listed.is_empty() { 0 } else { 3 }, "")
  listed
}

pub fn without_code(preview: Str) -> Str { preview.trim().cut_last(' ').0 }

pub fn previewed_code() -> Text {
  run_command("c preview").stdout.cut_text("run: apply ").1?.trim()
    else panic("the preview has a code")
}

pub fn apply_command() -> Text { "c apply {previewed_code()}" }

pub fn try_apply_preview() -> CommandResult { run_command(apply_command()) }

pub fn apply_preview() -> Text { output_of_success(try_apply_preview()) }

// The preview goes well, but the apply may be killed, lose its power or meet a failing disk.
pub fn apply_with_faults() {
  command = apply_command()
  simulate(() => { _ = run_command(command) })
}

// Someone saves a file in shared/ just before one of apply's file operations. Returns none if
// apply had no such operation.
pub fn save_during_apply(operation: Int, path: Str, contents: Str) -> CommandResult? {
  command = apply_command()
  (result, saved) = sim.pause_at_file_operation(
    operation,
    1m,
    () => run_command(command),
    _ => write_file("c/shared/{path}", contents),
  )
  if saved is none { none } else { result }
}

// Finishes an apply that was cut short, as staff would.
pub fn apply_whatever_is_left() {
  if not succeed("preview").ends_with("There's nothing to apply.\n") { _ = apply_preview() }
}
