// The files that a request holds, those that go missing, and the bytes that it remembers.
import server/scenarios {
  CommandResult, main_host, power_loss, remove_file, run_command, write_file,
}
import ./helpers/commands {
  apply_preview, record_unmatched, succeed, try_apply_preview, without_code,
}
import ./helpers/disks { remove_shared, stored_paths }
import ./helpers/setups {
  catalog_header, expect_poster_to_wait_for_the_hills, set_poster_parts, store_poster_for_the_river,
  with_center, with_center_of, with_files_gone_from_the_store,
}

test "editing the catalog returns nothing, and a new copy is still caught" with scenarios {
  with_center(() => {
    _ = succeed("record --portrait 'Mary Napa' --everyone --lifter Ruby")
    _ = apply_preview()
    _ = succeed("record --work P1 --everyone --lifter Tom")
    expect succeed("preview").ends_with("There's nothing to apply.\n")
    _ = succeed("lift 2 --by Tom")
    write_file("c/catalog.csv", catalog_header)
    write_file("c/shared/members/new.pdf", "poster")
    expect apply_preview() == "Withdrew 1 file, and returned 0.\n"
    expect stored_paths()
      == ["1/public/MaryNapa/opening.jpg", "1/public/poster.pdf", "2/members/new.pdf"]
  })
}

test "a stored file that a preview kept for a request waits for that request" with scenarios {
  with_center(() => {
    set_poster_parts(each("C1;W2", "C1"))
    store_poster_for_the_river()
    _ = succeed("record --work W2 --everyone --lifter Ruby")
    set_poster_parts("C1;W2")
    expect succeed("preview").contains("keep      public/poster.pdf  (requests 1, 2)\n")
    power_loss()
    expect_poster_to_wait_for_the_hills()
  })
}

test "a stored file waits for a request that has only been recorded" with scenarios {
  with_center(() => {
    store_poster_for_the_river()
    _ = succeed("record --work W2 --everyone --lifter Ruby")
    power_loss()
    expect_poster_to_wait_for_the_hills()
  })
}

test "a request is recorded while the catalog needs mending, and says what's left" with scenarios {
  with_center(() => {
    store_poster_for_the_river()
    set_poster_parts("C1;W2;W9")
    expect succeed("record --name 'Joe West' --everyone --lifter Ruby") == """
      Recorded request 2. Nothing has moved yet: run preview.
      It holds no file in the store until a preview succeeds.

      """
    set_poster_parts("C1;W2")
    _ = succeed("preview")
    expect_poster_to_wait_for_the_hills()
  })
}

test "whatever fails, a preview that says it keeps a file has saved that" with scenarios {
  with_center(() => {
    set_poster_parts("C1")
    store_poster_for_the_river()
    _ = succeed("record --work W2 --everyone --lifter Ruby")
    set_poster_parts("C1;W2")
    var printed = ""
    simulate(() => { printed = run_command("c preview").stdout })
    if not printed.contains("(requests 1, 2)") { _ = succeed("preview") }
    expect_poster_to_wait_for_the_hills()
  })
}

test "files that have gone from the store are pointed out by preview and lift" with scenarios {
  with_files_gone_from_the_store(() => {
    expect run_command("c preview") == CommandResult {
      exit_code: 3,
      stdout: """
        Request 1 covers 0 files.
        Request 2 covers 1 file.
        keep      public/***-***.jpg  (request 2)
        attention: request 1 holds 2 files that aren't in the store
        attention: request 2 holds 1 file that isn't in the store
        There's nothing to apply.

        """,
    }

    expect run_command("c lift 1 --by 'Ruby Lane'") == CommandResult {
      exit_code: 3,
      stdout: """
        Lifted request 1. Nothing has moved yet: run preview.
        attention: request 1 holds 2 files that aren't in the store

        """,
    }
  })
}

test "a file that's gone from the store doesn't stop an apply, which points it out" with scenarios {
  with_files_gone_from_the_store(() => {
    write_file("c/shared/public/mary-napa.jpg", "one\n")
    expect try_apply_preview() == CommandResult {
      exit_code: 3,
      stdout: """
        Withdrew 1 file, and returned 0.
        attention: request 1 holds 1 file that isn't in the store
        attention: request 2 holds 1 file that isn't in the store

        """,
    }
  })
}

test "a lift needs no catalog to count files, and stands if it can't count" with scenarios {
  with_files_gone_from_the_store(() => {
    write_file("c/catalog.csv", "broken")
    expect run_command("c lift 1 --by 'Ruby Lane'").exit_code == 3
    main_host().edit_disk(disk => disk.denied = [each("c/shared/public", "c/private/store/1")])
    expect succeed("lift 2 --by 'Ruby Lane'")
      == "Lifted request 2. Nothing has moved yet: run preview.\n"
    expect not succeed("requests").contains("in force")
  })
}

test "a picture that's moved out of a named folder, to the public, is withdrawn" with scenarios {
  files: List<(Text, Text)> = [
    ("shared/members/Mary Napa/1.jpg", "portrait\n"),
    ("shared/public/mary-napa.jpg", "photo\n"),
  ]
  with_center_of(files, () => {
    _ = succeed("record --name 'Mary Napa' --audience public --lifter 'Ruby Lane'")
    expect succeed("apply 76770502") == "Withdrew 1 file, and returned 0.\n"

    if each(false, true) {
      write_file("c/shared/members/Mary Napa/1.jpg", "another picture\n")
    } else {
      remove_file("c/shared/members/Mary Napa/1.jpg")
    }

    write_file("c/shared/public/1.jpg", "portrait\n")
    expect succeed("preview") == """
      Request 1 covers 2 files.
      withdraw  public/1.jpg  (request 1)
      keep      public/***-***.jpg  (request 1)
      To do this, run: apply 38422897

      """
  })
}

test "remembered bytes hold no path, and are let go with their request" with scenarios {
  with_center(() => {
    write_file("c/shared/members/Mary Napa/1.jpg", "portrait")
    _ = succeed("record --name 'Mary Napa' --audience public --lifter Ruby")
    _ = apply_preview()
    remove_shared("members/Mary Napa")
    write_file("c/shared/members/1.jpg", "portrait")
    expect succeed("preview").ends_with("There's nothing to apply.\n")

    _ = succeed("lift 1 --by Ruby")
    write_file("c/shared/public/1.jpg", "portrait")
    expect apply_preview() == "Withdrew 0 files, and returned 2.\n"
  })
}

test "a preview offers an apply that would only remember new bytes" with scenarios {
  with_center(() => {
    write_file("c/shared/members/Zed/1.jpg", "portrait")
    write_file("c/private/store/stray", "")
    _ = succeed("record --name Zed --audience public --lifter Ruby")
    covers = "Request 1 covers 0 files.\n"
    stray = "attention: private/store/stray doesn't belong in the store\n"
    expect without_code(run_command("c preview").stdout)
      == "{covers}remember  named files\n{stray}To do this, run: apply"
    remove_file("c/private/store/stray")
    expect apply_preview() == "Withdrew 0 files, and returned 0.\n"
    expect succeed("preview") == "{covers}There's nothing to apply.\n"

    remove_shared("members/Zed")
    write_file("c/shared/public/1.jpg", "portrait")
    write_file("c/shared/members/Zed/2.jpg", "another portrait")
    expect not succeed("preview").contains("remember")
    expect apply_preview() == "Withdrew 1 file, and returned 0.\n"
  })
}

test "bytes that a preview has just held aren't new to remember" with scenarios {
  with_center(() => {
    store_poster_for_the_river()
    record_unmatched("--name", "Zed --everyone --lifter Ruby")
    write_file("c/private/store/1/public/zed.jpg", "portrait")
    expect succeed("preview").ends_with("(request 2)\nThere's nothing to apply.\n")
  })
}
