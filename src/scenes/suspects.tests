// Listing the files that a request may have missed.
import server/scenarios { CommandResult, main_host, remove_file, run_command, write_file }
import ./helpers/commands {
  apply_preview, concerns, listed_suspects, previewed_code, record_unmatched, run_without_changes,
  succeed,
}
import ./helpers/disks { make_unreadable }
import ./helpers/setups {
  catalog_header, suspects_catalog, with_center, with_suspects, withhold_zed,
}

test "the files that a request may have missed are listed" with scenarios {
  with_suspects(() => {
    expect run_without_changes("suspects") == CommandResult {
      exit_code: 3,
      stdout: """
        suspect   public/M_Napa_2019.jpg  (request 1: may name the person)
        suspect   public/Water-300x200.jpg  (request 1: like a covered file)
        suspect   public/artists.html  (request 1: name in its text)
        suspect   public/hills.jpg  (request 1: may name the person)
        suspect   public/thumb_water.jpg  (request 1: like a covered file)
        suspect   public/water-tank.jpg  (request 1: like a covered file)
        suspect   members/joe-west.jpg  (request 2: may name the person)
        attention: request 1 has 6 suspects to include or clear
        attention: request 2 has 1 suspect to include or clear

        """,
    }

    _ = succeed("lift 1 --by 'Ruby Lane'")
    _ = succeed("lift 2 --by 'Ruby Lane'")
    expect succeed("suspects") == "There are no suspects.\n"
  })
}

test "a thumbnail is a suspect though a website has renamed it" with scenarios {
  with_center(() => {
    write_file("c/catalog.csv", "{catalog_header}\nW1,,Ann Hill,,,,public/Big River.jpg\n")
    alike: List<Text> = [
      "Big-River-150x150.jpg",
      "Big_River_web.jpg",
      "bigriver.jpg",
      "old Big River.png",
    ]
    for name in alike + ["Big River.jpg", "Big-Rivers.jpg", "river-big.jpg"] {
      write_file("c/shared/public/{name}", name)
    }

    _ = succeed("record --work W1 --everyone --lifter Tom")
    _ = apply_preview()
    expect listed_suspects() == alike.map(name => "public/{name}  (request 1: like a covered file)")
  })
}

// Where a hint is written, and whether it makes a suspect for --name and for --portrait.
table Hint | row: Str                        | path: Str   | as_name: Bool | as_portrait: Bool {
  folder   | "A,,,,,,"                       | "Z/Ray.jpg" | true          | true
  artist   | "A,,Ann;Z. Ray,,,,PUBLIC/a.jpg" | "a.jpg"     | true          | false
  shows    | "A,,,Ann;Z. Ray,,,public/a.jpg" | "a.jpg"     | true          | true
  title    | "A,Z. Ray,,,,,public/a.jpg"     | "a.jpg"     | false         | false
  split    | "A,,Zed;Ray,,,,public/a.jpg"    | "a.jpg"     | false         | false
}

test "a hint counts in a path and in shows, and in artist for a name" with scenarios {
  with_center(() => {
    hint = each(Hint.all)
    write_file("c/catalog.csv", "{catalog_header}\n{hint.row}\n")
    write_file("c/shared/public/{hint.path}", "a")
    is_name = each(false, true)
    option = if is_name { "--name" } else { "--portrait" }
    record_unmatched(option, "'Zed Ray' --everyone --lifter Tom")
    is_suspect = if is_name { hint.as_name } else { hint.as_portrait }
    line = "public/{hint.path}  (request 1: may name the person)"
    expect listed_suspects() == if is_suspect { [line] } else { [] }
  })
}

test "a suspect is listed once for each request, masked, with its first reason" with scenarios {
  with_center(() => {
    write_file("c/shared/public/Joe-West/river-150.jpg", "small river")
    write_file("c/private/store/1/public/Joe-West/river-150.jpg", "older small river")
    record_unmatched("--portrait", "'Joe West' --work W1 --everyone --lifter Tom")
    _ = succeed("record --work W1 --audience public --lifter Tom")
    _ = succeed("record --name West --audience members --lifter Tom")
    expect listed_suspects() == [
      "public/Joe-***/river-150.jpg  (request 1: like a covered file)",
      "public/Joe-***/river-150.jpg  (request 2: like a covered file)",
    ]
  })
}

test "a text is searched for a name, by its ending" with scenarios {
  with_center(() => {
    texts: List<Text> = ["a.CSV", "a.Json", "a.htm", "a.html", "a.md", "a.svg", "a.txt", "a.xml"]
    for name in texts + ["a.pdf", "a.txt.bak", "txt", "b.md/a"] {
      write_file("c/shared/public/{name}", "{name}\r\nby Ray, Z.")
    }

    write_file("c/shared/members/a.txt", "Zed Ray")
    withhold_zed()
    record_unmatched("--portrait", "'Zed Ray' --everyone --lifter Tom")
    expect listed_suspects() == texts.map(name => "public/{name}  (request 1: name in its text)")
  })
}

test "a hint has to be on one line, where bytes that aren't UTF-8 are spaces" with scenarios {
  with_center(() => {
    write_file("c/shared/public/apart.txt", "Zed\nRay\n")
    write_file("c/shared/public/empty.txt", "")
    write_file("c/private/store/1/public/latin.txt", concat(["ray", [0xe9], "and", [0xc3], "zed"]))
    write_file("c/shared/public/long.txt", "Zed {"é ".repeat(30_000)}Ray")
    withhold_zed()
    expect listed_suspects() == [
      "public/latin.txt  (request 1: name in its text)",
      "public/long.txt  (request 1: name in its text)",
    ]
  })
}

test "a text that can't be read is a suspect of a request that has a name" with scenarios {
  with_center(() => {
    paths: List<Text> = ["public/a.txt", "public/a.pdf", "public/z-ray.txt", "members/a.txt"]
    for path in paths { write_file("c/shared/{path}", "a") }
    withhold_zed()
    _ = succeed("record --portrait 'Mary Napa' --everyone --lifter Tom")
    for path in paths { make_unreadable(path) }
    expect listed_suspects() == [
      "public/a.txt  (request 1: couldn't be read)",
      "public/z-ray.txt  (request 1: may name the person)",
    ]

    // Of the files at one path, the one with the earliest reason counts.
    write_file("c/private/store/1/public/a.txt", "Zed Ray?!")
    expect listed_suspects()[0] == "public/a.txt  (request 1: name in its text)"
  })
}

test "a preview counts suspects last, and they change neither its code nor apply" with scenarios {
  with_center(() => {
    _ = succeed("record --work W1 --everyone --lifter Tom")
    code = previewed_code()
    write_file("c/shared/public/river-150.jpg", "small river")
    write_file("c/private/store/stray", "")
    result = run_command("c preview")
    expect result.exit_code == 3
    expect result.stdout.lines().last_items(3) == [
      "attention: private/store/stray doesn't belong in the store",
      "attention: request 1 has 1 suspect to include or clear",
      "To do this, run: apply {code}",
    ]

    remove_file("c/private/store/stray")
    expect succeed("apply {code}") == "Withdrew 4 files, and returned 0.\n"
    expect concerns() == ["request 1 has 1 suspect to include or clear"]
  })
}

test "suspicion delays no return" with scenarios {
  with_suspects(() => {
    _ = succeed("lift 2 --by 'Ruby Lane'")
    expect listed_suspects().has("public/thumb_water.jpg  (request 1: like a covered file)")
    expect apply_preview() == "Withdrew 0 files, and returned 1.\n"
  })
}

test "whatever stops a preview stops suspects, include and clear" with scenarios {
  with_suspects(() => {
    _ = succeed("record --work W3 --everyone --lifter Tom")
    match each(0..4) {
      0 => write_file("c/catalog.csv", suspects_catalog.replace(",W2,", ",W9,"))
      1 => write_file("c/catalog.csv", suspects_catalog.replace("W3", "W9"))
      2 => main_host().edit_disk(disk => disk.denied = ["c/shared/members"])
      else => make_unreadable("members/water.tif")
    }

    stopped = run_command("c preview")
    expect stopped.exit_code == 1
    for command in ["suspects", "include 1 public/hills.jpg", "clear 1 public/hills.jpg"] {
      expect run_without_changes(command) == stopped
    }
  })
}
