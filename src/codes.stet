// The code that a preview gives for its plan, and that `apply` has to be given back.
//
// It's a checksum of the plan's agenda, which has an entry for each thing that an apply would do.
// Nobody reads the entries, but every byte of them goes into the code. So their wording is fixed,
// or a code from before an upgrade would be refused after it.
import sha256
import ./decisions { Decision }
import ./placeholders { Changes, Placeholder }
import ./plans { Plan }

// A code has no letters, so that it's never masked.
pub fn code_of(plan: Plan) -> Text {
  claim any checksum(entries) returned code {
    code == result and spells_out(entries, plan.decisions, plan.placeholders, plan.drafts)
  }

  checksum(agenda(plan.decisions, plan.placeholders, plan.drafts))
}

fn checksum(entries: [Text]) -> Text {
  digest = sha256.sha256(entries.join(""))
  (Int(digest.be32(0) else panic("a digest has 32 bytes")) % 100_000_000).zero_pad(8)
}

// `carry_out` claims to do nothing but what's in these.
spec fn spells_out(
  entries: [Text],
  decisions: [Decision],
  changes: Changes,
  drafts: [Text],
) -> Bool {
  entries.has(paths_entry(changes))
    and (every placeholder in changes.to_add() {
      placeholder.words == placeholders.sentence or entries.has(words_entry(placeholder))
    })
    and (every placeholder in changes.to_update() { entries.has(words_entry(placeholder)) })
    and (every decision in decisions {
      decision.action is :leave or entries.has(decision_entry(decision))
    })
    and every draft in drafts { entries.has(draft_entry(draft)) }
}

// All that an apply would do.
fn agenda(decisions: [Decision], changes: Changes, drafts: [Text]) -> List<Text> {
  claim spells_out(result, decisions, changes, drafts)

  var entries: List<Text> = [paths_entry(changes)]

  // That entry has each new placeholder's path, which by itself stands for the standard sentence.
  // An update isn't in it, and so needs an entry whatever its words are.
  for placeholder in changes.to_add() {
    if placeholder.words != placeholders.sentence { entries.push(words_entry(placeholder)) }
  }

  for placeholder in changes.to_update() { entries.push(words_entry(placeholder)) }
  for decision in decisions {
    if decision.action is not :leave { entries.push(decision_entry(decision)) }
  }

  for draft in drafts { entries.push(draft_entry(draft)) }
  entries
}

// The paths of the placeholders to add, and of the placeholders and folders to remove. The labels
// are only part of the fixed wording, and don't follow any type or field.
fn paths_entry(changes: Changes) -> Text {
  lists = [
    "to_add: {changes.to_add().map(placeholder => placeholder.path)}",
    "to_remove: {changes.to_remove}",
    "folders_to_remove: {changes.folders_to_remove}",
  ]
  "Changes \{ {lists.join(", ")} }"
}

// No path has a NUL in it, so entries can't run together.
fn decision_entry(decision: Decision) -> Text {
  file = decision.file
  "{decision.action} {decision.holders} {file.digest else ""} {file.location()}\0"
}

fn words_entry(placeholder: Placeholder) -> Text {
  "write {placeholder.path}\0{placeholder.words}\0"
}

fn draft_entry(draft: Str) -> Text { "discard {draft}\0" }
