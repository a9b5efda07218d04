// These tests run the real main on a simulated machine.
import server/scenarios { CommandResult, day, move_clock, read_file, run_command, write_file }

const catalog = """
  id,title,artist,shows,crop_of,contains,files
  W1,River,Ann Hill,,,,public/river.jpg
  W2,Hills,Joe West,,,,members/hills.jpg

  """

const files: List<(Text, Text)> = [
  ("catalog.csv", catalog),
  ("shared/public/river.jpg", "river"),
  ("shared/members/hills.jpg", "hills"),
]

fn with_center(scene: fn()) {
  scenarios.run(main, autostart: false, () => {
    for (path, contents) in files { write_file("c/{path}", contents) }
    _ = succeed("init")
    scene()
  })
}

fn succeed(arguments: Str) -> Text {
  result = run_command("c {arguments}")
  expect (result.exit_code, result.stderr) == (0, "")
  result.stdout
}

fn refused(message: Str) -> CommandResult {
  CommandResult { exit_code: 1, stderr: "artkeep: {message}\n" }
}

test "requests are recorded, listed and lifted" with scenarios {
  with_center(() => {
    expect succeed("requests") == "No requests have been recorded.\n"
    expect succeed("record --name 'Mary Napa' --portrait 'Mary Napa' --everyone --lifter Ruby")
      == "Recorded request 1. Nothing has moved yet: run preview.\n"
    _ = succeed("record --portrait Joe --audience public --lifter Tom --lifter Ann")
    expect run_command("c lift 2 --by Ruby")
      == refused("can't lift request 2: that person isn't one of those who may lift it")
    expect succeed("lift 2 --by ann") == "Lifted request 2. Nothing has moved yet: run preview.\n"
    expect succeed("requests") == """
      Request 1: in force
        recorded: 2027-03-01
        portraits of: *** ***
        name: *** ***
        withheld from: everyone
        may be lifted by: Ruby
      Request 2: lifted on 2027-03-01 by ann
        recorded: 2027-03-01
        portraits of: Joe
        withheld from: public
        may be lifted by: Tom
        may be lifted by: Ann

      """
  })
}

test "a review date falls due, and lifts nothing" with scenarios {
  with_center(() => {
    _ = succeed("record --portrait Joe --everyone --lifter Tom --review 2027-03-02")
    expect succeed("requests").starts_with("Request 1: in force, review on 2027-03-02\n")
    move_clock(day * each(1, 36_500))
    expect succeed("requests").starts_with("Request 1: in force, review due since 2027-03-02\n")
  })
}

test "a request needs a scope, an audience and someone who may lift it" with scenarios {
  with_center(() => {
    arguments = each(
      "--everyone --lifter Tom",
      "--name Joe --lifter Tom",
      "--name Joe --everyone --audience public --lifter Tom",
      "--name Joe --everyone",
      "--name ' ' --everyone --lifter Tom",
      "--name Joe --everyone --lifter Tom --review soon",
    )
    expect run_command("c record {arguments}").exit_code == 2
    expect succeed("requests") == "No requests have been recorded.\n"
  })
}

test "a refusal masks the name that was about to be withheld" with scenarios {
  with_center(() => {
    expect run_command("c record --name Joe --audience joe-family --lifter Tom")
      == refused("there's no folder for the audience ***-family in shared/")
  })
}

test "a register that's missing or damaged is never taken for an empty one" with scenarios {
  with_center(() => {
    expect run_command("elsewhere requests")
      == refused("there's no private/requests.json there. For a new center, run init")
    write_file("c/private/requests.json", `{"Mary Napa": 1}`)
    expect run_command("c record --name Joe --everyone --lifter Tom")
      == refused("private/requests.json is damaged. Restore it from a backup")
    expect run_command("c init") == refused("this center is already set up")
    expect read_file("c/private/requests.json") == `{"Mary Napa": 1}`
  })
}

test "a work has to be in the catalog" with scenarios {
  with_center(() => {
    expect run_command("c record --work W1 --work W9 --everyone --lifter Tom")
      == refused("no row of catalog.csv has the id W9")
    expect succeed("record --work w1 --everyone --lifter Tom").starts_with("Recorded request 1.")
  })
}

test "init starts a catalog only where there's none" with scenarios {
  with_center(() => {
    expect read_file("c/catalog.csv") == catalog
    expect run_command("new init").exit_code == 0
    expect read_file("new/catalog.csv") == "id,title,artist,shows,crop_of,contains,files\n"
  })
}
