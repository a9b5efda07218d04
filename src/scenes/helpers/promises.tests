// Checks that an apply does what its preview promised.
import server/scenarios { run_command }
import ./commands { apply_preview, succeed }
import ./disks {
  artworks, placeholder_paths, shared_folders, shown_artworks, shown_placeholders, stored_paths,
  with_notices, without_batch, words_in,
}

// A preview's lines for the paths that are only in `these`.
fn lines_for(verb: Str, these: [Text], those: [Text]) -> List<Text> {
  these.filter(path => not those.has(path)).map(path => "{verb.pad_end(10)}{path}")
}

// Runs `work`, and describes what it did to the disk in a preview's words.
fn changes_made_by(work: fn()) -> List<Text> {
  shown = shown_artworks().keys()
  stored = stored_paths()
  placed = shown_placeholders()
  folders = shared_folders()
  work()
  still_stored = stored_paths()
  returned = stored.filter(path => not still_stored.has(path)).map(path => without_batch(path))
  reworded = shown_placeholders().filter_map((path, words) => {
    if placed.get(path) is some(was) and was != words { copy path } else { none }
  })

  lines_for("withdraw", shown, shown_artworks().keys())
    + lines_for("return", returned, [])
    + lines_for("add", placeholder_paths(), placed.keys())
    + lines_for("update", reworded, [])
    + lines_for("remove", placed.keys(), placeholder_paths())
    + lines_for("remove", folders, shared_folders())
}

fn masked_and_sorted(lines: [Text]) -> List<Text> {
  lines.map(line => line.replace("MaryNapa", "******").replace("Napa", "***")).sorted()
}

pub fn expect_apply_to_match_preview() {
  preview = run_command("c preview")
  expect preview.stderr == ""
  code = preview.stdout.cut_text("run: apply ").1?.trim() else return
  promised = preview.stdout.lines()
    .filter(line => line.cut(' ').0 is "withdraw" | "return" | "add" | "update" | "remove")
    .map(line => copy line.cut_text("  (").0)

  // Only the preview counts suspects.
  needs_attention = preview.stdout.lines()
    .any(line => line.starts_with("attention: ") and not line.ends_with(" to include or clear"))
  expect preview.exit_code == if preview.stdout.contains("attention: ") { 3 } else { 0 }
  before = artworks()
  made = changes_made_by(() => {
    expect run_command("c apply {code}").exit_code == if needs_attention { 3 } else { 0 }
  })

  expect masked_and_sorted(made) == masked_and_sorted(promised)
  expect artworks() == before
  expect run_command("c preview").stdout.ends_with("There's nothing to apply.\n")
}

pub fn expect_update_to(notices: [Str]) {
  expect succeed("preview").contains("\nupdate    public/WITHHELD.txt\nTo do this, run: apply ")
  expect apply_preview() == "Withdrew 0 files, and returned 0.\n"
  expect words_in("public") == with_notices(notices)
  expect succeed("preview").ends_with("There's nothing to apply.\n")
}
