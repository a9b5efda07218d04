// Including files in a request, and clearing its suspects.
import server/scenarios {
  CommandResult, check_all_or_nothing, check_concurrent, power_loss, remove_file, run_command,
  write_file,
}
import ./helpers/commands {
  after_include, apply_preview, concerns, listed_suspects, record_unmatched, refused,
  run_without_changes, succeed,
}
import ./helpers/disks { make_unreadable, stored_paths }
import ./helpers/setups {
  expect_poster_to_wait_for_the_hills, set_poster_parts, store_poster_for_the_river,
  suspects_catalog, with_center, with_suspects,
}

// It's a suspect because its name is like water.tif, but it's a picture of something else.
const false_alarm = "public/water-tank.jpg"

fn is_suspected(path: Str, number: Int = 1) -> Bool {
  listed_suspects().any(line => line.starts_with("{path}  (request {number}: "))
}

const judgments: List<Text> = ["c include 1 public", "c clear 1 public/hills.jpg {false_alarm}"]

test "staff judge each suspect once" with scenarios {
  with_suspects(() => {
    expect succeed("clear 1 {false_alarm}") == "Cleared 1 file for request 1.\n"
    expect succeed("include 1 public/hills.jpg") == after_include("1 file", 1)
    expect run_command("c preview") == CommandResult {
      exit_code: 3,
      stdout: """
        Request 1 covers 3 files.
        Request 2 covers 1 file.
        withdraw  public/hills.jpg  (request 1)
        withdraw  public/img_7.jpg  (request 1)
        withdraw  public/poster.pdf  (request 1)
        keep      public/thumb_water.jpg  (request 2)
        attention: request 1 has 5 suspects to include or clear
        attention: request 2 has 1 suspect to include or clear
        To do this, run: apply 03966738

        """,
    }

    expect run_without_changes("clear 1 public/artists.html public/poster.pdf")
      == refused("public/poster.pdf isn't a suspect of request 1")
    write_file("c/shared/{false_alarm}", "new picture\n")
    expect run_without_changes("suspects") == CommandResult {
      exit_code: 3,
      stdout: """
        suspect   public/M_Napa_2019.jpg  (request 1: may name the person)
        suspect   public/Water-300x200.jpg  (request 1: like a covered file)
        suspect   public/artists.html  (request 1: name in its text)
        suspect   public/hills-150x150.jpg  (request 1: like a covered file)
        suspect   public/thumb_water.jpg  (request 1: like a covered file)
        suspect   public/water-tank.jpg  (request 1: like a covered file)
        suspect   members/joe-west.jpg  (request 2: may name the person)
        attention: request 1 has 6 suspects to include or clear
        attention: request 2 has 1 suspect to include or clear

        """,
    }

    expect succeed("include 1 public") == after_include("6 files", 1)
    expect listed_suspects() == ["members/joe-west.jpg  (request 2: may name the person)"]
  })
}

test "a suspect is cleared for one request, at one path, with the bytes that it has"
    with scenarios {
  with_suspects(() => {
    contents = each("tank\n", "")
    write_file("c/shared/{false_alarm}", contents)
    _ = succeed("record --work W1 --everyone --lifter Tom")
    expect succeed("clear 1 {false_alarm} ./PUBLIC//Water-Tank.jpg")
      == "Cleared 1 file for request 1.\n"
    power_loss()
    expect not is_suspected(false_alarm) and is_suspected(false_alarm, 3)

    write_file("c/shared/public/water-tank-2.jpg", contents)
    expect is_suspected("public/water-tank-2.jpg")
    write_file("c/shared/{false_alarm}", "TANK\n")
    expect is_suspected(false_alarm)
    write_file("c/shared/{false_alarm}", contents)
    expect not is_suspected(false_alarm)
  })
}

test "clearing a path clears its shared and stored files, and no later one" with scenarios {
  with_suspects(() => {
    thumbnail = "public/thumb_water.jpg"
    write_file("c/shared/{thumbnail}", "newer")
    expect succeed("clear 1 {thumbnail} {false_alarm}") == "Cleared 2 files for request 1.\n"
    expect not is_suspected(thumbnail)
    expect apply_preview() == "Withdrew 1 file, and returned 0.\n"
    expect not is_suspected(thumbnail)
    write_file("c/shared/{thumbnail}", "newest")
    expect is_suspected(thumbnail)
  })
}

test "a cleared file that can't be read is a suspect again, and can't be cleared" with scenarios {
  with_suspects(() => {
    path = each(false_alarm, "public/artists.html")
    _ = succeed("clear 1 {path}")
    make_unreadable(path)
    expect is_suspected(path)
    expect run_without_changes("clear 1 public/hills.jpg {path}")
      == refused("c/shared/{path}: access is denied")
  })
}

test "nothing is cleared unless every path is a suspect of a request in force" with scenarios {
  with_suspects(() => {
    _ = succeed("clear 1 {false_alarm}")
    path =
      each(false_alarm, "public/poster.pdf", "public/gone.jpg", "public", "members/joe-west.jpg")
    expect run_without_changes("clear 1 public/artists.html {path}")
      == refused("{path} isn't a suspect of request 1")
    number = each(0, 3)
    expect run_without_changes("clear {number} {false_alarm}")
      == refused("there's no request {number}")
    expect run_without_changes("clear 1").exit_code == 2
    _ = succeed("lift 1 --by 'Ruby Lane'")
    expect run_without_changes("clear 1 public/artists.html")
      == refused("request 1 has been lifted")
  })
}

test "a cleared file is withdrawn, and stays so, once its request covers it" with scenarios {
  with_suspects(() => {
    _ = succeed("clear 1 {false_alarm}")
    write_file("c/catalog.csv", "{suspects_catalog}C1,,,,W1,,{false_alarm}\n")
    expect apply_preview() == "Withdrew 1 file, and returned 0.\n"
    write_file("c/catalog.csv", suspects_catalog)
    expect run_without_changes("clear 1 {false_alarm}")
      == refused("{false_alarm} isn't a suspect of request 1")
    expect run_command("c preview").stdout.contains("keep      {false_alarm}  (request 1)\n")
  })
}

test "a folder stands for the suspects that are listed below it" with scenarios {
  with_suspects(() => {
    for path in ["a/water-1.jpg", "a/water-2.jpg", "a/other.jpg", "ab/water-3.jpg"] {
      write_file("c/shared/public/{path}", path)
    }

    write_file("c/private/store/1/public/a/gone/water-4.jpg", "4")
    _ = succeed("clear 1 public/a/water-2.jpg")
    expect succeed("include 1 Public/A/ public/a/gone public/a/water-1.jpg")
      == after_include("2 files", 1)
    _ = apply_preview()
    expect stored_paths()
      == ["1/public/a/gone/water-4.jpg", "1/public/thumb_water.jpg", "2/public/a/water-1.jpg"]
  })
}

test "an included file is followed by its path and its bytes, and held at apply" with scenarios {
  with_suspects(() => {
    _ = succeed("include 1 public/waterhole.jpg")
    remove_file("c/shared/public/waterhole.jpg")
    expect not concerns().any(concern => concern.contains(" holds "))
    write_file("c/shared/public/waterhole.jpg", "edited")
    write_file("c/shared/public/moved.jpg", "waterhole\n")
    write_file("c/shared/members/moved.jpg", "waterhole\n")
    expect apply_preview() == "Withdrew 2 files, and returned 0.\n"
    _ = succeed("lift 1 --by 'Ruby Lane'")
    expect apply_preview() == "Withdrew 0 files, and returned 2.\n"
  })
}

test "a stored file is held as soon as it, or an image in it, is included" with scenarios {
  with_center(() => {
    set_poster_parts("C1;W2")
    store_poster_for_the_river()
    record_unmatched("--portrait", "Nobody --everyone --lifter Ruby")
    _ = succeed("include 2 members/hills.jpg {each("", "public/poster.pdf")}")
    power_loss()
    expect_poster_to_wait_for_the_hills()
  })
}

test "nothing is included unless every path stands for files that can be" with scenarios {
  with_suspects(() => {
    path = each("public/gone.jpg", "public/WITHHELD.txt", "members", ".", "../catalog.csv")
    expect run_without_changes("include 1 {false_alarm} {path}")
      == refused("{path} isn't a file, or a folder with suspects of request 1")
    expect run_without_changes("include 1 {false_alarm} members/water-150.jpg")
      == refused("request 1 doesn't affect the audience of members/water-150.jpg")
    expect run_without_changes("include 3 {false_alarm}") == refused("there's no request 3")
    expect run_without_changes("include 1").exit_code == 2

    // The second could be a copy of the first.
    write_file("c/shared/public/twin.jpg", "TANK\n")
    unreadable = each(false_alarm, "public/twin.jpg")
    make_unreadable(unreadable)
    expect run_without_changes("include 1 {false_alarm}")
      == refused("c/shared/{unreadable}: access is denied")
    _ = succeed("lift 1 --by 'Ruby Lane'")
    expect run_without_changes("include 1 public/rain.jpg") == refused("request 1 has been lifted")
  })
}

test "including and clearing happen wholly or not at all" with scenarios {
  set_time_limit(120s)
  with_suspects(() => check_all_or_nothing(each(judgments), reads: ["c suspects", "c preview"]))
}

test "whatever fails, including a folder takes no file that's fine" with scenarios {
  set_time_limit(120s)
  with_suspects(() => {
    _ = succeed("clear 1 {false_alarm}")
    simulate(() => { _ = run_command("c include 1 public") })
    preview = run_command("c preview").stdout
    expect not preview.contains("prices.csv") and not preview.contains(false_alarm)
  })
}

test "two staff who judge at once act as if one ran after the other" with scenarios {
  set_time_limit(120s)
  with_suspects(() => {
    other = each("c clear 1 public/artists.html", "c lift 1 --by 'Ruby Lane'")
    check_concurrent(each(judgments), other, reads: ["c suspects", "c preview"])
  })
}
