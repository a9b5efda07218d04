// Recording, listing and lifting requests, and the public report on them.
import server/scenarios {
  CommandResult, check_all_or_nothing, day, main_host, move_clock, run_command, write_file,
}
import ./helpers/commands {
  after_record, apply_preview, record_unmatched, refused, run_without_changes, succeed,
  try_apply_preview,
}
import ./helpers/setups {
  catalog_header, sample_catalog, set_poster_parts, store_poster_for_the_river, with_center,
  with_center_of, with_files_gone_from_the_store,
}

test "requests are recorded, listed and lifted" with scenarios {
  with_center(() => {
    expect succeed("requests") == "No requests have been recorded.\n"
    expect succeed("record --name 'Mary Napa' --portrait 'Mary Napa' --everyone --lifter Ruby")
      == "Recorded request 1. Nothing has moved yet: run preview.\n"
    record_unmatched("--portrait", "Joe --audience public --lifter Tom --lifter Ann")
    expect run_command("c lift 2 --by Ruby")
      == refused("can't lift request 2: that person isn't one of those who may lift it")
    expect succeed("lift 2 --by ann") == "Lifted request 2. Nothing has moved yet: run preview.\n"
    expect succeed("requests") == """
      Request 1: in force
        recorded: 2027-03-01
        portraits of: *** ***
        name: *** ***
        withheld from: everyone
        may be lifted by: Ruby
      Request 2: lifted on 2027-03-01 by ann
        recorded: 2027-03-01
        portraits of: Joe
        withheld from: public
        may be lifted by: Tom
        may be lifted by: Ann

      """
  })
}

test "a number that no request has can't be lifted" with scenarios {
  with_center(() => {
    for _ in 0..2 { _ = succeed("record --work W1 --everyone --lifter Tom") }
    number = each(-1, 0, 3)
    expect run_without_changes("lift {number} --by Tom")
      == refused("can't lift request {number}: there's no such request")
  })
}

test "a request needs a scope, an audience and someone who may lift it" with scenarios {
  with_center(() => {
    arguments = each(
      "--everyone --lifter Tom",
      "--name Joe --lifter Tom",
      "--name Joe --everyone --audience public --lifter Tom",
      "--name Joe --everyone",
      "--name ' ' --everyone --lifter Tom",
      "--name Joe --everyone --lifter Tom --review soon",
    )
    expect run_command("c record {arguments}").exit_code == 2
    expect succeed("requests") == "No requests have been recorded.\n"
  })
}

test "a work has to be in the catalog" with scenarios {
  with_center(() => {
    expect run_command("c record --work W1 --work W9 --everyone --lifter Tom")
      == refused("no row of catalog.csv has the id W9")
    expect succeed("record --work w1 --everyone --lifter Tom").starts_with("Recorded request 1.")
  })
}

test "a review date falls due, and lifts nothing" with scenarios {
  with_center(() => {
    record_unmatched("--portrait", "Joe --everyone --lifter Tom --review 2027-03-02")
    expect succeed("requests").starts_with("Request 1: in force, review on 2027-03-02\n")
    move_clock(day * each(1, 36_500))
    expect succeed("requests").starts_with("Request 1: in force, review due since 2027-03-02\n")
  })
}

test "a person who matches nothing is pointed out once, and the request stands" with scenarios {
  files: List<(Text, Text)> = [
    ("catalog.csv", "{catalog_header}\nF1,At the opening,,Joe West,,,members/opening.jpg\n"),
    ("shared/members/opening.jpg", "opening\n"),
    ("shared/members/Mary Napa/1.jpg", "portrait\n"),
    ("shared/public/mary-napa.jpg", "photo\n"),
  ]
  with_center_of(files, () => {
    names = "--name 'Mary Napa' --name 'Mary Nappa'"
    portraits = "--portrait 'Joe K. West' --portrait 'Joe West'"
    expect run_command("c record {names} {portraits} --audience public --lifter 'Ruby Lane'")
      == CommandResult {
        exit_code: 3,
        stdout: """
          Recorded request 1. Nothing has moved yet: run preview.
          attention: --portrait 1 matches nothing, so check its spelling
          attention: --name 2 matches nothing, so check its spelling

          """,
      }

    expect not succeed("preview").contains("attention")
    expect succeed("apply 76770502") == "Withdrew 1 file, and returned 0.\n"
  })
}

// Where the name Zed is written, and whether --name finds it there.
table Mention | row: Str                 | path: Str                 | as_name: Bool {
  id          | "Zed,,,,,,,"             | "shared/a"                | true
  title       | "A,For Zed,,,,,,"        | "shared/a"                | true
  artist      | "A,,Zed,,,,,"            | "shared/a"                | true
  shows       | "A,,,Ann;Zed,,,,"        | "shared/a"                | true
  files       | "A,,,,,,gone/zed.jpg,"   | "shared/a"                | true
  story       | "A,,,,,,,Painted by Zed" | "shared/a"                | false
  unaffected  | "A,,,,,,,"               | "shared/members/Zed/a"    | true
  stored      | "A,,,,,,,"               | "private/store/1/zed.jpg" | true
  center      | "A,,,,,,,"               | "zed.jpg"                 | false
}

test "a name matches wherever it's searched for, and a portrait only in shows" with scenarios {
  with_center(() => {
    mention = each(Mention.all)
    write_file("c/catalog.csv", "{catalog_header},story\n{mention.row}\n")
    write_file("c/{mention.path}", "a")
    var unmatched = List<Text>()
    if mention is not :shows { unmatched.push("--portrait 1") }
    if not mention.as_name { unmatched.push("--name 1") }
    expect run_command("c record --name Zed --portrait Zed --audience public --lifter Tom")
      == after_record(1, unmatched)
  })
}

test "nobody is pointed out if the catalog or the folders can't be read" with scenarios {
  with_center(() => {
    if each(false, true) {
      set_poster_parts("W9")
    } else {
      main_host().edit_disk(disk => disk.denied = ["c/shared/public/web"])
    }

    expect run_command("c record {each("--name", "--portrait")} Zed --everyone --lifter Tom")
      == after_record(1, [])
  })
}

test "a person is pointed out after record's own lines, though no plan can be made" with scenarios {
  with_center(() => {
    store_poster_for_the_river()
    write_file("c/catalog.csv", sample_catalog.replace("W1", "W5"))
    expect run_command("c record --name Zed --everyone --lifter Tom").stdout == """
      Recorded request 2. Nothing has moved yet: run preview.
      It holds no file in the store until a preview succeeds.
      attention: --name 1 matches nothing, so check its spelling

      """
  })
}

test "requests are found by a name, which stays masked" with scenarios {
  with_files_gone_from_the_store(() => {
    expect succeed("requests --name 'napa, mary'") == """
      Request 1: in force
        recorded: 2026-03-01
        name: *** ***
        withheld from: everyone
        may be lifted by: Ruby Lane
      Request 3: lifted on 2026-09-01 by Ruby Lane
        recorded: 2026-03-01
        name: *** K. ***
        withheld from: everyone
        may be lifted by: Ruby Lane

      """
  })
}

fn numbers_found(name: Str) -> Text {
  headings = succeed("requests --name '{name}'")
    .lines()
    .filter_map(line => { copy (try line.strip_prefix("Request ")).cut(':').0 })
  headings.join(" ")
}

test "a search finds the recorded names that mention it, and nothing else" with scenarios {
  with_files_gone_from_the_store(() => {
    record_unmatched("--portrait", "'Ann Hill' --everyone --lifter 'Ruby Lane'")
    expect numbers_found("Napa") == "1 3"
    expect numbers_found("Mary K. Napa") == "3"
    expect numbers_found("JOE-WEST") == "2"
    expect succeed("requests --name '{each("Ann Hill", "Ruby Lane", "Mary West", "Nap")}'")
      == "No request has that name.\n"
  })
}

test "a search of an empty register finds no request with that name" with scenarios {
  with_center(() => {
    expect succeed("requests --name Joe") == "No request has that name.\n"
  })
}

test "the public report has only counts" with scenarios {
  with_center(() => {
    write_file("c/shared/mary-napa-family/a.jpg", "a")
    _ = succeed("record --work W1 --name 'Mary Napa' --everyone --lifter Tom")
    _ = succeed("record --work W2 --everyone --lifter Tom")
    _ = succeed("lift 2 --by Tom")
    _ = try_apply_preview()
    expect succeed("report") == """
      Community requests as of 2027-03-01
      In force: 1
      Lifted: 1
      Withdrawn from ***-***-family: 1 file
      Withdrawn from members: 1 file
      Withdrawn from public: 4 files

      """
  })
}

test "recording and lifting happen wholly or not at all" with scenarios {
  set_time_limit(120s)
  with_center(() => {
    _ = succeed("record --work W1 --everyone --lifter Tom")
    if each(false, true) { _ = apply_preview() }
    command = each("c record --name Joe --everyone --lifter Tom", "c lift 1 --by Tom")
    check_all_or_nothing(command, reads: ["c requests"])
  })
}
