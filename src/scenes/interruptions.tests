// An apply that meets a crash, a failing disk, another command or someone saving a file.
import server/scenarios { check_concurrent, main_host, power_loss, write_file }
import ../placeholders
import ./helpers/commands {
  apply_command, apply_preview, apply_whatever_is_left, apply_with_faults, save_during_apply,
  succeed, without_code,
}
import ./helpers/disks { artworks, files_in, stored_paths }
import ./helpers/setups { at_each_operation, with_center }

fn has_no_copy_of(contents: Str) -> Bool { files_in("shared").all((_, found) => found != contents) }

test "an unfinished apply that left a copy directly in shared/ is finished" with scenarios {
  with_center(() => {
    _ = succeed("record --work P1 --everyone --lifter Tom")
    _ = apply_preview()
    write_file("c/shared/copy.pdf", "poster")
    write_file("c/shared/WITHHELD.txt", placeholders.sentence)
    write_file("c/private/unfinished", "")
    expect succeed("preview").starts_with("The last apply didn't finish.\n")
    expect apply_preview() == "Withdrew 1 file, and returned 0.\n"
    expect stored_paths() == ["1/public/poster.pdf", "2/copy.pdf"]
    expect succeed("preview").ends_with("There's nothing to apply.\n")
  })
}

test "a draft is removed if the unfinished apply gave its name no ending" with scenarios {
  with_center(() => {
    before = files_in("shared")
    write_file("c/private/unfinished", "")
    write_file("c/shared/.artkeep-draft", "pos")
    write_file("c/private/store/1/public/.artkeep-draft", "riv")
    expect without_code(succeed("preview")) == """
      The last apply didn't finish.
      discard   shared/.artkeep-draft
      discard   private/store/1/public/.artkeep-draft
      To do this, run: apply
      """
    expect apply_preview() == "Withdrew 0 files, and returned 0.\n"
    expect files_in("shared") == before and stored_paths() == []
  })
}

test "whatever fails during a move, nothing is lost or returned early" with scenarios {
  set_time_limit(120s)
  with_center(() => {
    if each(false, true) { main_host().edit_disk(disk => disk.mount("c/shared")) }
    before = files_in("shared")
    _ = succeed("record --work W2 --everyone --lifter Tom")
    _ = apply_preview()
    _ = succeed("record --name 'Mary Napa' --everyone --lifter Ruby")
    _ = succeed("lift 1 --by Tom")

    // This returns the hills, withdraws the opening, and keeps the poster that has both.
    apply_with_faults()
    expect has_no_copy_of("poster")
    apply_whatever_is_left()
    power_loss()
    expect has_no_copy_of("poster") and has_no_copy_of("opening")
    expect files_in("shared").get("members/hills.jpg") == "hills"

    _ = succeed("lift 2 --by Ruby")
    apply_whatever_is_left()
    expect files_in("shared") == before and stored_paths() == []
  })
}

test "whatever fails, a file that's directly in shared/ isn't lost" with scenarios {
  set_time_limit(120s)
  with_center(() => {
    if each(false, true) { main_host().edit_disk(disk => disk.mount("c/shared")) }
    write_file("c/shared/Napa.jpg", "photo")
    before = files_in("shared")
    _ = succeed("record --name Napa --audience members --lifter Tom")
    apply_with_faults()
    apply_whatever_is_left()
    power_loss()
    expect has_no_copy_of("photo")

    _ = succeed("lift 1 --by Tom")
    apply_whatever_is_left()
    expect files_in("shared") == before and stored_paths() == []
  })
}

test "two commands at once act as if one ran after the other" with scenarios {
  set_time_limit(120s)
  with_center(() => {
    _ = succeed("record --work P1 --everyone --lifter Tom")
    _ = apply_preview()
    _ = succeed("record --work W2 --everyone --lifter Ruby")
    _ = succeed("lift 1 --by Tom")
    commands: List<Text> = [
      apply_command(),
      "c record --name Joe --everyone --lifter Tom",
      "c lift 2 --by Ruby",
    ]
    check_concurrent(commands[each(0..3)], commands[each(0..3)], reads: ["c requests", "c preview"])
  })
}

test "a file that's saved over while it's withdrawn isn't lost" with scenarios {
  set_time_limit(120s)
  is_on_another_disk = each(false, true)
  var losses = 0
  at_each_operation(operation => {
    if is_on_another_disk { main_host().edit_disk(disk => disk.mount("c/shared")) }
    _ = succeed("record --work P1 --everyone --lifter Tom")
    _ = save_during_apply(operation, "public/poster.pdf", "POSTER") else return false
    if not artworks().has(("public/poster.pdf", "POSTER")) { losses += 1 }
    true
  })

  // No call removes a file only if it's unchanged. That leaves the two operations of the removal
  // that ends a move to another disk.
  expect losses == if is_on_another_disk { 2 } else { 0 }
}

test "a spare stays, and apply says so, if its twin has been saved over" with scenarios {
  set_time_limit(120s)
  var times_noticed = 0
  at_each_operation(operation => {
    _ = succeed("record --work P1 --everyone --lifter Tom")
    _ = apply_preview()
    _ = succeed("lift 1 --by Tom")
    write_file("c/shared/public/poster.pdf", "poster")
    result = save_during_apply(operation, "public/poster.pdf", "POSTER") else return false
    expect result.exit_code == if stored_paths().is_empty() { 0 } else { 1 }
    if result.stdout.contains("couldn't return public/poster.pdf") { times_noticed += 1 }
    true
  })

  expect times_noticed > 0
}
