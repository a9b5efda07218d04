// Drawn histories of a center, compared with the slow model after every step.
import server/scenarios { CommandResult, remove_file, run_command, write_file }
import ../model {
  Contents, Link, Model, Picture, Reach, Saying, Subject, Version, paths_and_contents,
}
import ./helpers/commands {
  after_include, after_notice, after_record, run_without_changes, succeed,
}
import ./helpers/disks {
  files_in, placeholder_paths, shared_folders, shown_artworks, shown_placeholders, stored_paths,
  without_batch,
}
import ./helpers/promises { expect_apply_to_match_preview }
import ./helpers/setups { SmallIndex, with_center_of }

type Step =
  | record(Subject, Reach)
  | lift(index: SmallIndex, is_permitted: Bool)
  | link(Link)
  | unlink_all
  | put(Version)  // adds a file, or changes one
  | delete(Picture)
  | rename(from: Picture, to: Picture)
  // puts a file at the path of one that's in the store
  | change_stored(index: SmallIndex, Contents)
  | put_back(index: SmallIndex, keeps_stored_copy: Bool)
  | lose(index: SmallIndex)  // a file goes from the store
  | judge(index: SmallIndex, Judgment)
  | notice(index: SmallIndex, Saying)
  | copy_placeholder(index: SmallIndex, beside: Picture)  // it may be one that's long gone
  | preview
  | apply

type Judgment = include(Picture) | include_public | clear(Picture) | clear_first_suspect

fn put(file: Version, edit center: Model) {
  center.put(file)
  write_file("c/shared/{file.picture.path}", file.contents.text)
}

fn delete(picture: Picture, edit center: Model) {
  center.delete(picture)
  remove_file("c/shared/{picture.path}")
}

// The newest stored version of some picture, if the store has any.
fn pick_stored(center: Model, index: SmallIndex) -> Version? {
  if center.stored.is_empty() { return none }
  picture = center.stored[index % center.stored.size].picture
  center.stored.first_where(file => file.picture == picture)
}

fn unstore(picture: Picture, edit center: Model) {
  center.unstore(picture)
  newest = stored_paths()
      .filter(path => without_batch(path) == picture.path)
      .max_by(path => path.cut('/').0.to_int() else panic("a batch has a number"))
      .map(path => copy path)
    else panic("it's stored")
  remove_file("c/private/store/{newest}")
}

// Their lines come after any others that need attention.
fn expect_missing_files_and_suspects(preview: CommandResult, center: Model) {
  expect preview.stderr == ""
  lines = preview.stdout.lines().filter(line => line.starts_with("attention: "))
  missing = center.missing_lines()
  expect lines.count(line => line.contains(" holds ")) == missing.size
  counts = center.suspect_counts()
  expect lines.count(line => line.contains(" suspect")) == counts.size
  expect lines.last_items(missing.size + counts.size).join("\n") == (missing + counts).join("\n")
}

fn judge(index: SmallIndex, judgment: Judgment, edit center: Model) {
  number = index + 1
  match judgment {
    :include(picture) => {
      printed = if center.include(index, [picture]) { after_include("1 file", number) } else { "" }
      expect_output_or_refusal("include {number} {picture.path}", printed)
    }
    :include_public => {
      below = center.suspects(index).filter(picture => picture.path.starts_with("public/"))
      count = below.size.with_noun("file", "files")
      printed = if center.include(index, below) { after_include(count, number) } else { "" }
      expect_output_or_refusal("include {number} public", printed)
    }
    :clear(picture) => clear_picture(index, picture, edit center)
    :clear_first_suspect => if center.suspects(index).first() is some(picture) {
      clear_picture(index, picture, edit center)
    }
  }
}

fn clear_picture(index: SmallIndex, picture: Picture, edit center: Model) {
  is_cleared = center.clear(index, picture)
  printed = if is_cleared { "Cleared 1 file for request {index + 1}.\n" } else { "" }
  expect_output_or_refusal("clear {index + 1} {picture.path}", printed)
}

fn expect_output_or_refusal(arguments: Str, printed: Str) {
  if printed.is_empty() {
    expect run_without_changes(arguments).exit_code == 1
  } else {
    expect succeed(arguments) == printed
  }
}

fn apply_and_look(edit center: Model) {
  center.preview()
  verbs = run_command("c preview").stdout.lines().map(line => copy line.cut(' ').0)
  has_work = verbs.any(verb => verb is "withdraw" | "return" | "add" | "update" | "remove")
  expect verbs.has("remember") == (not has_work and center.has_new_named_bytes())
  center.apply()
  expect_apply_to_match_preview()
  expect shown_placeholders() == center.placeholders(shared_folders())
  for _, words in shown_placeholders() { center.written.push_unique(words) }
  after = run_command("c preview")
  expect_missing_files_and_suspects(after, center)
  expect after.exit_code == if center.needs_attention() { 3 } else { 0 }
  printed = after.stdout + succeed("requests") + succeed("report")
  expect printed.contains("There's nothing to apply.")
  if center.withholds_name() {
    expect not printed.contains("Napa")
      and not placeholder_paths().any(path => path.contains("Napa"))
  }
}

fn take_step(step: Step, edit center: Model) {
  match step {
    :record(subject, reach) => {
      arguments = "{subject.option} {reach.option} --lifter Ruby --review 2020-01-01"
      unmatched: List<Text> = if center.matches(subject) { [] } else { ["--name 1"] }
      number = center.record(subject, reach)
      expect run_command("c record {arguments}") == after_record(number, unmatched)
    }
    :lift(index, is_permitted) => {
      result = run_command("c lift {index + 1} --by {if is_permitted { "Ruby" } else { "Tom" }}")
      missing = center.missing_line(index)
      if is_permitted and center.lift(index) {
        expect result.stdout.lines().get(1).map(line => copy line) == missing
        expect result.exit_code == if missing is none { 0 } else { 3 }
      } else {
        expect result.exit_code == 1
      }
    }
    :link(link) => center.links.push(link)
    :unlink_all => center.links.clear()
    :put(file) => put(file, edit center)
    :delete(picture) => delete(picture, edit center)
    :rename(from, to) => if center.shown.find_where(file => file.picture == from) is some(at) {
      moved = Version { picture: to, contents: center.shown[at].contents }
      delete(from, edit center)
      put(moved, edit center)
    }
    :change_stored(index, contents) => if pick_stored(center, index) is some(file) {
      put(Version { ..file, contents }, edit center)
    }
    :put_back(index, keeps_stored_copy) => if pick_stored(center, index) is some(file) {
      put(file, edit center)
      if not keeps_stored_copy { unstore(file.picture, edit center) }
    }
    :lose(index) => if pick_stored(center, index) is some(file) {
      unstore(file.picture, edit center)
    }
    :judge(index, judgment) => judge(index, judgment, edit center)
    :notice(index, saying) => {
      done = after_notice(if saying is :blank { "Removed" } else { "Saved" }, index + 1)
      printed = if center.give_notice(index, saying) { done } else { "" }
      expect_output_or_refusal("notice {index + 1} '{saying.typed}'", printed)
    }
    :copy_placeholder(index, beside) => if not center.written.is_empty() {
      folder = if beside.path.has('/') { "{beside.path.cut_last('/').0}/" } else { "" }
      write_file("c/shared/{folder}WITHHELD.txt", center.written[index % center.written.size])
    }
    :preview => {
      center.preview()
      expect_missing_files_and_suspects(run_command("c preview"), center)
    }
    :apply => apply_and_look(edit center)
  }

  write_file("c/catalog.csv", center.catalog())
  expect run_command("c suspects").stdout == center.suspects_output()
  shown = shown_artworks().map((path, contents) => (copy path, copy contents))
  expect shown.sorted() == paths_and_contents(center.shown)
  stored = files_in("private/store").map((path, contents) => (without_batch(path), copy contents))
  expect stored.sorted() == paths_and_contents(center.stored)
}

fn follow_history(links: [Link], steps: [Step]) {
  var center = Model.new()
  center.links.extend(links)
  var files = Picture.all.map(picture => ("shared/{picture.path}", copy picture.at_first.text))
  files.push(("catalog.csv", center.catalog()))
  with_center_of(files, () => {
    for step in steps + [:apply] { take_step(step, edit center) }

    // Each request in turn is then lifted, so that every run tries the returns.
    for index in 0..=3 {
      for step in [Step.lift(index, true), Step.apply] { take_step(step, edit center) }
    }
  })
}

type Steps = List<Step> where it.size <= 24

test "the folders match a model after every step" (links: [Link; 3], steps: Steps) with scenarios {
  set_time_limit(120s)
  follow_history(links, steps)
}

// Most drawn histories store little, so these begin with a withdrawal.
test "the folders match a model once files are in the store" (
  links: [Link; 3],
  subject: Subject,
  reach: Reach,
  steps: [Step; 10],
) with scenarios {
  set_time_limit(120s)
  follow_history(links, [Step.record(subject, reach), :apply] + steps)
}

// Without the flyer, the first apply may have nothing to do but remember.
test "the folders match a model when a file leaves a withheld name behind" (
  contents: Contents,
  reach: Reach,
  to: Picture,
  has_other_work: Bool,
  steps: [Step; 4],
) with scenarios {
  set_time_limit(120s)
  start: List<Step> = [
    :put(Version { picture: :named, contents }),
    :record(:named, reach),
    if has_other_work { :record(:flyer, :everyone) } else { :preview },
    :apply,
    :rename(:named, to),
  ]
  follow_history([], start + steps)
}

// Most drawn judgments are refused, so here there are two requests to make them for.
test "the folders and the suspects match a model as staff judge files" (
  subjects: [Subject; 2],
  reach: Reach,
  rounds: [(Bool, Judgment, Step); 4],
) with scenarios {
  set_time_limit(120s)
  var steps: List<Step> = [
    :put(Version { picture: :poster, contents: :hint }),
    :put(Version { picture: :rescan, contents: :six }),
    :record(subjects[0], :everyone),
    :record(subjects[1], reach),
  ]
  for (is_first, judgment, step) in rounds {
    steps.extend([Step.judge(if is_first { 0 } else { 1 }, judgment), step])
  }

  follow_history([], steps)
}

// Most drawn notices are refused or never shown, so here three requests have them from the start.
test "the folders and the placeholders match a model as notices change" (
  links: [Link; 2],
  asks: [(Subject, Reach, Saying); 3],
  rounds: [(SmallIndex, Saying, Step); 2],
) with scenarios {
  set_time_limit(120s)
  var steps = List<Step>()
  for index, (subject, reach, saying) in asks {
    steps.extend([Step.record(subject, reach), :notice(index, saying)])
  }

  for (index, saying, step) in rounds { steps.extend([Step.apply, :notice(index, saying), step]) }
  follow_history(links, steps)
}

// Most drawn histories have no two placeholders that differ, so here each audience has a notice.
test "the placeholders match a model wherever old ones are copied" (
  subjects: [Subject; 2],
  rounds: [(SmallIndex, Picture, Step); 2],
) with scenarios {
  set_time_limit(120s)
  var steps: List<Step> = [
    :record(subjects[0], :public),
    :record(subjects[1], :members),
    :notice(0, :naming),
    :notice(1, :ring),
  ]
  for (index, beside, step) in rounds {
    steps.extend([Step.apply, :copy_placeholder(index, beside), step])
  }

  follow_history([], steps)
}
