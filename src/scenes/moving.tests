// Withdrawing and returning files.
import file_details
import io
import server/scenarios { day, main_host, move_clock, remove_file, write_file }
import ./helpers/commands { apply_preview, concerns, succeed, try_apply_preview }
import ./helpers/disks { files_in, remove_shared, stored_paths }
import ./helpers/setups { with_center, with_center_of }

test "a poster returns only when both of its requests are lifted" with scenarios {
  with_center(() => {
    if each(false, true) { main_host().edit_disk(disk => disk.mount("c/shared/public")) }
    before = files_in("shared")
    _ = succeed("record --work W1 --everyone --lifter Tom --review 2027-04-01")
    expect apply_preview() == "Withdrew 4 files, and returned 0.\n"
    _ = succeed("record --portrait 'Mary Napa' --audience public --lifter Ruby")
    expect apply_preview() == "Withdrew 1 file, and returned 0.\n"

    move_clock(day * 3650)
    expect succeed("preview").ends_with("There's nothing to apply.\n")

    _ = succeed("lift 1 --by Tom")
    expect apply_preview() == "Withdrew 0 files, and returned 3.\n"
    expect stored_paths() == ["1/public/poster.pdf", "2/public/MaryNapa/opening.jpg"]
    _ = succeed("lift 2 --by Ruby")
    expect apply_preview() == "Withdrew 0 files, and returned 2.\n"
    expect files_in("shared") == before
    expect main_host().run_function(() => io.list_names("c/private/store")) == []
  })
}

test "a file that's directly in shared/ is withdrawn and returned" with scenarios {
  catalog = """
    id,title,artist,shows,crop_of,contains,files
    W1,River,Ann Hill,,,,
    W2,Hills,Joe West,,,,public/hills.jpg
    P1,Spring show,,,,W1;W2,poster.pdf

    """
  files: List<(Text, Text)> = [
    ("shared/poster.pdf", "poster\n"),
    ("shared/public/hills.jpg", "hills\n"),
    ("catalog.csv", catalog),
  ]
  with_center_of(files, () => {
    before = files_in("shared")
    expect before == Map.of_pairs([("poster.pdf", "poster\n"), ("public/hills.jpg", "hills\n")])
    expect succeed("record --work W1 --audience public --lifter 'Ann Hill'")
      == "Recorded request 1. Nothing has moved yet: run preview.\n"
    expect succeed("preview") == """
      Request 1 covers 1 file.
      withdraw  poster.pdf  (request 1)
      add       WITHHELD.txt
      To do this, run: apply 19304309

      """
    expect succeed("apply 19304309") == "Withdrew 1 file, and returned 0.\n"
    expect stored_paths() == ["1/poster.pdf"] and not files_in("shared").has("poster.pdf")
    expect succeed("preview")
      == "Request 1 covers 1 file.\nkeep      poster.pdf  (request 1)\nThere's nothing to apply.\n"

    expect succeed("lift 1 --by 'Ann Hill'")
      == "Lifted request 1. Nothing has moved yet: run preview.\n"
    expect succeed("preview")
      == "return    poster.pdf\nremove    WITHHELD.txt\nTo do this, run: apply 67602033\n"
    expect succeed("apply 67602033") == "Withdrew 0 files, and returned 1.\n"
    expect files_in("shared") == before and stored_paths() == []
  })
}

test "a file that's put back early is withdrawn again, and returns once" with scenarios {
  with_center(() => {
    before = files_in("shared")
    _ = succeed("record --work P1 --everyone --lifter Tom")
    _ = apply_preview()
    write_file("c/shared/public/poster.pdf", "poster")
    _ = apply_preview()
    expect stored_paths() == ["1/public/poster.pdf", "2/public/poster.pdf"]
    _ = succeed("lift 1 --by Tom")
    _ = apply_preview()
    expect files_in("shared") == before and stored_paths() == []
  })
}

test "a newer file in its place isn't overwritten" with scenarios {
  with_center(() => {
    _ = succeed("record --work P1 --everyone --lifter Tom")
    _ = apply_preview()
    _ = succeed("lift 1 --by Tom")
    write_file("c/shared/public/poster.pdf", "newer")
    expect concerns()
      == ["private/store/1/public/poster.pdf can't return: something else is now in its place"]
    remove_file("c/shared/public/poster.pdf")
    expect apply_preview() == "Withdrew 0 files, and returned 1.\n"
  })
}

test "a file doesn't return to where another return makes a folder" with scenarios {
  with_center(() => {
    _ = succeed("record --work P1 --everyone --lifter Tom")
    _ = apply_preview()
    write_file("c/shared/public/poster.pdf/page.pdf", "poster")
    _ = apply_preview()
    remove_shared("public/poster.pdf")
    _ = succeed("lift 1 --by Tom")
    result = try_apply_preview()
    expect result.exit_code == 3
    expect result.stdout == """
      Withdrew 0 files, and returned 1.
      attention: private/store/1/public/poster.pdf can't return: something else is now in its place

      """
  })
}

test "a file that won't move is reported, and the others are withdrawn" with scenarios {
  with_center(() => {
    _ = succeed("record --work W1 --everyone --lifter Tom")
    main_host().run_function(() => file_details.chmod("c/shared/members", 0o555))
    result = try_apply_preview()
    expect result.exit_code == 1
    expect result.stdout.starts_with(
      "Withdrew 3 files, and returned 0.\ncouldn't withdraw members/IMG_1.jpg: "
    )
  })
}

test "someone's own .artkeep-draft is withdrawn and returned like any file" with scenarios {
  with_center(() => {
    if each(false, true) { main_host().edit_disk(disk => disk.mount("c/shared")) }
    write_file("c/shared/.artkeep-draft", "poster")
    write_file("c/shared/public/.artkeep-draft", "our own sketch")
    before = files_in("shared")
    _ = succeed("record --work P1 --everyone --lifter Tom")
    expect apply_preview() == "Withdrew 2 files, and returned 0.\n"
    _ = succeed("lift 1 --by Tom")
    _ = apply_preview()
    expect files_in("shared") == before
  })
}

test "a read-only file keeps its mode and time on another disk" with scenarios {
  with_center(() => {
    poster: Path = "c/shared/public/poster.pdf"
    main_host().edit_disk(disk => disk.mount("c/shared"))
    main_host().run_function(() => file_details.chmod(poster, 0o440))
    before = main_host().run_function(() => io.stat(poster))
    move_clock(day)
    _ = succeed("record --work P1 --everyone --lifter Tom")
    _ = apply_preview()
    _ = succeed("lift 1 --by Tom")
    _ = apply_preview()
    after = main_host().run_function(() => file_details.metadata(poster, follow: false))
    expect after?.mode == 0o440 and after?.modified == before?.modified
  })
}
