// What a preview shows, and when its code is good.
import file_details
import io
import server/scenarios { day, main_host, move_clock, remove_file, run_command, write_file }
import ../placeholders
import ./helpers/commands {
  apply_preview, concerns, previewed_code, record_unmatched, refused, run_without_changes, succeed,
  without_code,
}
import ./helpers/disks { stored_paths }
import ./helpers/setups { sample_catalog, set_poster_parts, with_center }

test "a preview lists the moves, with names masked, and makes none" with scenarios {
  with_center(() => {
    _ = succeed("record --work W1 --everyone --lifter Tom")
    _ = succeed("record --name 'Mary Napa' --audience public --lifter Ruby")
    record_unmatched("--portrait", "Nobody --everyone --lifter Ruby")
    before = main_host().edit_disk(disk => copy disk.files)
    expect without_code(succeed("preview")) == """
      Request 1 covers 4 files.
      Request 2 covers 2 files.
      Request 3 covers 0 files.
      withdraw  members/IMG_1.jpg  (request 1)
      withdraw  public/******/opening.jpg  (request 2)
      withdraw  public/poster.pdf  (requests 1, 2)
      withdraw  public/river.jpg  (request 1)
      withdraw  public/web/detail.jpg  (request 1)
      add       members/WITHHELD.txt
      add       public/WITHHELD.txt
      add       public/web/WITHHELD.txt
      remove    public/******/
      To do this, run: apply
      """
    expect main_host().edit_disk(disk => copy disk.files) == before
  })
}

test "what can't be accounted for is pointed out" with scenarios {
  with_center(() => {
    write_file("c/shared/press/a.jpg", "a")
    _ = succeed("record --work W1 --audience press --lifter Tom")
    remove_file("c/shared/public/web/detail.jpg")
    write_file("c/private/store/1/public/b.jpg", "b")
    write_file("c/private/store/old/c.jpg", "c")
    main_host().run_function(() => {
      io.remove_tree("c/shared/press")
      file_details.make_symlink("../members", "c/shared/public/more")
      file_details.chmod("c/private", 0o755)
    })

    expect concerns() == [
      "C1 is restricted, but its file public/web/detail.jpg wasn't found",
      "request 1 affects press, which has no folder in shared/",
      "public/more is a link or a special file, so what it shows wasn't checked",
      "private/store/old/c.jpg doesn't belong in the store",
      "private/ is open to every user of this machine",
      "private/store/1/public/b.jpg can't return: no request is known to have put it there",
    ]
  })
}

test "nothing is planned while a restricted work is missing from the catalog" with scenarios {
  with_center(() => {
    _ = succeed("record --work W1 --everyone --lifter Tom")
    write_file("c/catalog.csv", sample_catalog.replace("W1", "W5"))
    expect run_command("c preview")
      == refused("a request covers W1, so catalog.csv needs a row with that id")
  })
}

test "a mistake in the catalog can be mended after a preview, before a file moves" with scenarios {
  with_center(() => {
    _ = succeed("record --work W2 --everyone --lifter Ruby")
    expect succeed("preview").contains("withdraw  public/poster.pdf")
    set_poster_parts("C1")
    _ = apply_preview()
    expect stored_paths() == ["1/members/hills.jpg"]
  })
}

// Each of these changes one thing that an apply would do.
type Surprise =
  | new_copy
  | other_bytes
  | second_holder
  | lifted
  | place_taken
  | spare
  | placeholder_to_add
  | placeholder_to_remove
  | named_folder
  | draft

fn spring(surprise: Surprise) {
  match surprise {
    :new_copy => write_file("c/shared/public/copy.jpg", "river")
    :other_bytes => write_file("c/shared/public/web/detail.jpg", "DETAIL")
    :second_holder => { _ = succeed("record --work C1 --everyone --lifter Tom") }
    :lifted => { _ = succeed("lift 2 --by Tom") }
    :place_taken => write_file("c/shared/members/hills.jpg", "newer")
    :spare => write_file("c/shared/members/hills.jpg", "hills")
    :placeholder_to_add => remove_file("c/shared/public/WITHHELD.txt")
    :placeholder_to_remove => write_file("c/shared/WITHHELD.txt", placeholders.sentence)
    :named_folder => main_host().run_function(() => io.make_folders("c/shared/public/Zed"))
    :draft => {
      write_file("c/private/unfinished", "")
      write_file("c/shared/public/.artkeep-draft", "riv")
    }
  }
}

test "nothing moves that the preview didn't show" with scenarios {
  with_center(() => {
    _ = succeed("record --work W2 --everyone --lifter Tom")
    _ = apply_preview()
    record_unmatched("--name", "Zed --work W1 --everyone --lifter Tom")
    _ = succeed("lift 1 --by Tom")
    code = previewed_code()
    spring(each(Surprise.all))
    expect run_without_changes("apply {code}")
      == refused("that isn't the code of a preview as things stand now. Run preview again")
  })
}

test "a code outlasts changes that give apply nothing more to do" with scenarios {
  with_center(() => {
    _ = succeed("record --work W1 --everyone --lifter Tom")
    code = previewed_code()
    write_file("c/shared/public/other.jpg", "other")
    move_clock(day)
    expect succeed("apply {code}") == "Withdrew 4 files, and returned 0.\n"
  })
}
