// Where placeholders go, and how they're told from staff's own files.
import file_details
import io
import server/scenarios { main_host, run_command, write_file }
import ../placeholders
import ./helpers/commands {
  apply_preview, apply_whatever_is_left, concerns, give_notice, lift_requests, record_unmatched,
  save_during_apply, succeed,
}
import ./helpers/disks {
  backup, files_in, placeholder_paths, register_path, remove_shared, shown_placeholders,
  stored_paths, with_notices, words_in,
}
import ./helpers/promises { expect_apply_to_match_preview, expect_update_to }
import ./helpers/setups { at_each_operation, store_poster_with_notices, with_center }

const members_notice = "Members may ring Ruby at home."

fn store_with_a_notice_for_members() {
  _ = succeed("record --work P1 --everyone --lifter Tom")
  _ = succeed("record --work W2 --audience members --lifter Tom")
  give_notice(2, members_notice)
  _ = apply_preview()
}

test "a placeholder leaves a folder whose name comes to be withheld" with scenarios {
  with_center(() => {
    folder: Path = "c/shared/public/MaryNapa"
    main_host().run_function(() => file_details.chmod(folder, 0o750))
    _ = succeed("record --work F1 --everyone --lifter Tom")
    _ = apply_preview()
    expect placeholder_paths() == ["public/MaryNapa/WITHHELD.txt", "public/WITHHELD.txt"]

    _ = succeed("record --name 'Mary Napa' --everyone --lifter Ruby")
    _ = apply_preview()
    expect placeholder_paths() == ["public/WITHHELD.txt"]
    expect not main_host().run_function(() => io.exists(folder))

    _ = succeed("lift 1 --by Tom")
    _ = succeed("lift 2 --by Ruby")
    _ = apply_preview()
    expect placeholder_paths() == []
    expect main_host().run_function(() => file_details.metadata(folder, follow: false))?.mode
      == 0o750
  })
}

test "no placeholder goes where a return makes a folder" with scenarios {
  with_center(() => {
    write_file("c/shared/public/WITHHELD.txt/copy.pdf", "poster")
    _ = succeed("record --work P1 --everyone --lifter Tom")
    _ = apply_preview()
    remove_shared("public/WITHHELD.txt")
    _ = succeed("lift 1 --by Tom")
    write_file("c/shared/public/Zed.jpg", "photo")
    _ = succeed("record --name Zed --audience public --lifter Tom")
    expect apply_preview() == "Withdrew 1 file, and returned 2.\n"
    expect placeholder_paths() == []
  })
}

test "there's no placeholder if its own words are a withheld name" with scenarios {
  with_center(() => {
    result =
      run_command("c record --work P1 --name {each("Request", "Withheld")} --everyone --lifter Tom")
    expect result.exit_code == 3 and result.stdout.contains("--name 1 matches nothing")
    _ = apply_preview()
    expect stored_paths() == ["1/public/poster.pdf"] and placeholder_paths() == []
  })
}

test "someone's own WITHHELD.txt is left alone" with scenarios {
  with_center(() => {
    own_words = each("our own words", placeholders.sentence.replace("Some", "Many"))
    write_file("c/shared/public/WITHHELD.txt", own_words)
    before = files_in("shared")
    _ = succeed("record --work P1 --everyone --lifter Tom")
    _ = apply_preview()
    _ = succeed("lift 1 --by Tom")
    _ = apply_preview()
    expect files_in("shared") == before
  })
}

test "a WITHHELD.txt that staff wrote or edited stays theirs, unless apply writes its words"
    with scenarios {
  with_center(() => {
    own_words = with_notices(each([["River."], ["Rover."], ["River.", "Hills."]]))
    _ = succeed("record --work W1 --audience public --lifter Tom")
    _ = succeed("record --work W2 --audience members --lifter Tom")
    give_notice(1, "River.")
    if each(false, true) { give_notice(2, "Hills.") }
    if each(false, true) { _ = apply_preview() }
    write_file("c/shared/members/WITHHELD.txt", own_words)
    apply_whatever_is_left()
    expect succeed("preview").ends_with("There's nothing to apply.\n")
    lift_requests(1, 2)
    _ = apply_preview()
    is_taken = own_words == with_notices(["River."])
    expect words_in("members") == (if is_taken { none } else { some(own_words) })
    expect words_in("public") is none
  })
}

test "a placeholder that staff take a line out of is theirs, and isn't updated" with scenarios {
  with_center(() => {
    store_poster_with_notices()
    write_file("c/shared/public/WITHHELD.txt", with_notices(["Ring us."]))
    give_notice(2, "Write to us.")
    expect succeed("preview").ends_with("There's nothing to apply.\n")
  })
}

test "an edit to a placeholder during apply stays, until apply's last look" with scenarios {
  set_time_limit(120s)
  var losses = 0, times_noticed = 0
  at_each_operation(operation => {
    store_poster_with_notices()
    lift_requests(1, 1)
    result = save_during_apply(operation, "public/WITHHELD.txt", "our own words") else return false
    if words_in("public") != "our own words" { losses += 1 }
    if result.stdout.contains("couldn't update public/WITHHELD.txt") { times_noticed += 1 }
    apply_whatever_is_left()
    expect not files_in("shared").any((path, _) => path.contains(".artkeep-draft"))
    true
  })

  // No call replaces a file only if it's unchanged. That leaves the rename itself.
  expect times_noticed > 0 and losses == 1
}

test "a placeholder that's moved with its folder is still a placeholder" with scenarios {
  with_center(() => {
    _ = succeed("record --work W1 --everyone --lifter Tom")
    give_notice(1, "River.")
    _ = apply_preview()
    main_host().run_function(() => io.rename("c/shared/public/web", "c/shared/public/site"))
    expect succeed("preview").contains("remove    public/site/WITHHELD.txt\n")
    _ = apply_preview()
    expect words_in("public/site") is none
  })
}

test "a placeholder that's put back from a backup is brought up to date" with scenarios {
  with_center(() => {
    store_poster_with_notices()
    lift_requests(1, 1)
    _ = apply_preview()
    write_file("c/shared/public/WITHHELD.txt", with_notices(["Ask Zed Ray.", "Ring us."]))
    expect_update_to(["Ring us."])
  })
}

test "a placeholder that's copied over another is updated, or goes when its files return"
    with scenarios {
  with_center(() => {
    before = files_in("shared")
    store_with_a_notice_for_members()
    write_file("c/shared/public/WITHHELD.txt", with_notices([members_notice]))
    if each(false, true) { expect_update_to([]) }
    lift_requests(1, 2)
    _ = apply_preview()
    expect files_in("shared") == before
  })
}

test "a placeholder whose folder takes another's old name is still a placeholder" with scenarios {
  with_center(() => {
    store_with_a_notice_for_members()
    main_host().run_function(() => {
      io.rename("c/shared/public", "c/shared/2026")
      io.rename("c/shared/members", "c/shared/public")
    })

    record_unmatched("--name", "Ruby --everyone --lifter Tom")
    expect_apply_to_match_preview()
    expect shown_placeholders() == Map.of_pairs([("public/WITHHELD.txt", placeholders.sentence)])
  })
}

// Registers once listed the words of placeholders by path as well.
test "a register with placeholders listed by path opens, and knows them at any" with scenarios {
  with_center(() => {
    store_with_a_notice_for_members()
    by_path = `"by_path": {"public/WITHHELD.txt": []}, "anywhere"`
    write_file(register_path, backup().replace(`"anywhere"`, by_path))
    write_file("c/shared/public/WITHHELD.txt", with_notices([members_notice]))
    expect_update_to([])
  })
}

// While placeholders were known by path, a copied one passed for staff's own file and could be
// withdrawn. So a center's store may have one.
test "a placeholder that's in the store doesn't return with a lifted notice" with scenarios {
  with_center(() => {
    before = files_in("shared")
    write_file("c/shared/public/web/WITHHELD.txt", "poster")
    store_with_a_notice_for_members()
    stored = "private/store/1/public/web/WITHHELD.txt"
    write_file("c/{stored}", with_notices([members_notice]))
    lift_requests(1, 2)
    expect_apply_to_match_preview()
    expect files_in("shared") == before
    expect concerns() == ["{stored} can't return: it has a placeholder's words, so delete it"]
  })
}
