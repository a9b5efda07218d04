// These tests run the real main on a simulated machine.
import file_details
import server/scenarios {
  CommandResult, day, main_host, move_clock, read_file, remove_file, run_command, write_file,
}

const catalog = """
  id,title,artist,shows,crop_of,contains,files
  W1,River,Ann Hill,,,,public/river.jpg
  W2,Hills,Joe West,,,,members/hills.jpg
  C1,River (detail),,,W1,,public/web/detail.jpg
  F1,At the opening,,Mary Napa,,,public/MaryNapa/opening.jpg
  P1,Poster,,,,C1;W2;F1,public/poster.pdf

  """

const files: List<(Text, Text)> = [
  ("catalog.csv", catalog),
  ("shared/members/IMG_1.jpg", "river"),
  ("shared/members/hills.jpg", "hills"),
  ("shared/public/MaryNapa/opening.jpg", "opening"),
  ("shared/public/poster.pdf", "poster"),
  ("shared/public/river.jpg", "river"),
  ("shared/public/web/detail.jpg", "detail"),
]

fn with_center(scene: fn()) {
  scenarios.run(main, autostart: false, () => {
    for (path, contents) in files { write_file("c/{path}", contents) }
    _ = succeed("init")
    scene()
  })
}

fn succeed(arguments: Str) -> Text {
  result = run_command("c {arguments}")
  expect (result.exit_code, result.stderr) == (0, "")
  result.stdout
}

fn refused(message: Str) -> CommandResult {
  CommandResult { exit_code: 1, stderr: "artkeep: {message}\n" }
}

test "requests are recorded, listed and lifted" with scenarios {
  with_center(() => {
    expect succeed("requests") == "No requests have been recorded.\n"
    expect succeed("record --name 'Mary Napa' --portrait 'Mary Napa' --everyone --lifter Ruby")
      == "Recorded request 1. Nothing has moved yet: run preview.\n"
    _ = succeed("record --portrait Joe --audience public --lifter Tom --lifter Ann")
    expect run_command("c lift 2 --by Ruby")
      == refused("can't lift request 2: that person isn't one of those who may lift it")
    expect succeed("lift 2 --by ann") == "Lifted request 2. Nothing has moved yet: run preview.\n"
    expect succeed("requests") == """
      Request 1: in force
        recorded: 2027-03-01
        portraits of: *** ***
        name: *** ***
        withheld from: everyone
        may be lifted by: Ruby
      Request 2: lifted on 2027-03-01 by ann
        recorded: 2027-03-01
        portraits of: Joe
        withheld from: public
        may be lifted by: Tom
        may be lifted by: Ann

      """
  })
}

test "a review date falls due, and lifts nothing" with scenarios {
  with_center(() => {
    _ = succeed("record --portrait Joe --everyone --lifter Tom --review 2027-03-02")
    expect succeed("requests").starts_with("Request 1: in force, review on 2027-03-02\n")
    move_clock(day * each(1, 36_500))
    expect succeed("requests").starts_with("Request 1: in force, review due since 2027-03-02\n")
  })
}

test "a request needs a scope, an audience and someone who may lift it" with scenarios {
  with_center(() => {
    arguments = each(
      "--everyone --lifter Tom",
      "--name Joe --lifter Tom",
      "--name Joe --everyone --audience public --lifter Tom",
      "--name Joe --everyone",
      "--name ' ' --everyone --lifter Tom",
      "--name Joe --everyone --lifter Tom --review soon",
    )
    expect run_command("c record {arguments}").exit_code == 2
    expect succeed("requests") == "No requests have been recorded.\n"
  })
}

test "a refusal masks the name that was about to be withheld" with scenarios {
  with_center(() => {
    expect run_command("c record --name Joe --audience joe-family --lifter Tom")
      == refused("there's no folder for the audience ***-family in shared/")
  })
}

test "a register that's missing or damaged is never taken for an empty one" with scenarios {
  with_center(() => {
    expect run_command("elsewhere requests")
      == refused("there's no private/requests.json there. For a new center, run init")
    write_file("c/private/requests.json", `{"Mary Napa": 1}`)
    expect run_command("c record --name Joe --everyone --lifter Tom")
      == refused("private/requests.json is damaged. Restore it from a backup")
    expect run_command("c init") == refused("this center is already set up")
    expect read_file("c/private/requests.json") == `{"Mary Napa": 1}`
  })
}

test "a work has to be in the catalog" with scenarios {
  with_center(() => {
    expect run_command("c record --work W1 --work W9 --everyone --lifter Tom")
      == refused("no row of catalog.csv has the id W9")
    expect succeed("record --work w1 --everyone --lifter Tom").starts_with("Recorded request 1.")
  })
}

test "init starts a catalog only where there's none" with scenarios {
  with_center(() => {
    expect read_file("c/catalog.csv") == catalog
    expect run_command("new init").exit_code == 0
    expect read_file("new/catalog.csv") == "id,title,artist,shows,crop_of,contains,files\n"
  })
}

test "a preview lists the moves, with names masked, and makes none" with scenarios {
  with_center(() => {
    _ = succeed("record --work W1 --everyone --lifter Tom")
    _ = succeed("record --name 'Mary Napa' --audience public --lifter Ruby")
    _ = succeed("record --portrait Nobody --everyone --lifter Ruby")
    before = main_host().edit_disk(disk => copy disk.files)
    expect succeed("preview") == """
      Request 1 covers 4 files.
      Request 2 covers 2 files.
      Request 3 covers 0 files.
      withdraw  members/IMG_1.jpg  (request 1)
      withdraw  public/******/opening.jpg  (request 2)
      withdraw  public/poster.pdf  (requests 1, 2)
      withdraw  public/river.jpg  (request 1)
      withdraw  public/web/detail.jpg  (request 1)

      """
    expect main_host().edit_disk(disk => copy disk.files) == before
  })
}

fn concerns() -> List<Text> {
  result = run_command("c preview")
  expect result.exit_code == 3
  result.stdout.lines().filter_map(line => line.strip_prefix("attention: ").map(rest => copy rest))
}

test "what can't be accounted for is pointed out" with scenarios {
  with_center(() => {
    write_file("c/shared/press/a.jpg", "a")
    _ = succeed("record --work W1 --audience press --lifter Tom")
    remove_file("c/shared/public/web/detail.jpg")
    write_file("c/private/store/1/public/b.jpg", "b")
    write_file("c/private/store/old/c.jpg", "c")
    main_host().run_function(() => {
      io.remove_tree("c/shared/press")
      file_details.make_symlink("../members", "c/shared/public/more")
    })

    expect concerns() == [
      "C1 is restricted, but its file public/web/detail.jpg wasn't found",
      "request 1 affects press, which has no folder in shared/",
      "public/more is a link or a special file, so what it shows wasn't checked",
      "private/store/old/c.jpg doesn't belong in the store",
      "private/store/1/public/b.jpg can't return: no request is known to have put it there",
    ]
  })
}

test "nothing is planned while a restricted work is missing from the catalog" with scenarios {
  with_center(() => {
    _ = succeed("record --work W1 --everyone --lifter Tom")
    write_file("c/catalog.csv", catalog.replace("W1", "W5"))
    expect run_command("c preview")
      == refused("request 1 covers W1, so catalog.csv needs a row with that id")
  })
}

test "a file that can't be read stops the preview, and its name is masked" with scenarios {
  with_center(() => {
    _ = succeed("record --name 'Mary Napa' --everyone --lifter Tom")
    main_host().edit_disk(disk => disk.denied = ["c/shared/public/MaryNapa/opening.jpg"])
    expect run_command("c preview") == refused("c/shared/public/******: access is denied")
  })
}
