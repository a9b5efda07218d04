// What a withheld name withdraws, and that no command prints it.
import file_details
import io
import tasks
import server/scenarios { main_host, remove_file, run_command, write_file }
import ./helpers/commands {
  after_record, apply_preview, concerns, give_notice, listed_suspects, refused, succeed,
  try_apply_preview,
}
import ./helpers/disks { placeholder_paths, register_path, stored_paths, with_notices, words_in }
import ./helpers/setups { sample_catalog, with_center }

// Only the file's path says whom it's about.
fn expect_name_to_withdraw(name: Str, file_name: Str, as_shown: Str) {
  with_center(() => {
    write_file("c/shared/members/{file_name}", "photo")
    _ = succeed("record --name '{name}' --audience members --lifter Tom")
    expect succeed("preview").contains("withdraw  members/{as_shown}  (request 1)\n")
    _ = apply_preview()
    expect stored_paths() == ["1/members/{file_name}"]
  })
}

const short_names_rows = """
  W3,Bird in a tree,Joe West,,,,public/bird.jpg
  W4,Fire,Ina Hill,,,,public/fire.jpg
  W5,Rain,Mary Anne Lane,,,,public/rain.jpg
  W6,Dunes,Pat O'Dea,,,,public/dunes.jpg
  """

fn add_works_for_short_names() {
  write_file("c/catalog.csv", sample_catalog + short_names_rows)
  write_file("c/shared/public/about.txt", "We work in a shed.\n")
  for name in ["bird", "fire", "rain", "dunes", "panels-x-and-y"] {
    write_file("c/shared/public/{name}.jpg", name)
  }
}

test "a name is withheld though a path breaks it into other words" with scenarios {
  expect_name_to_withdraw("Mary Anne Napa", "maryanne_napa.jpg", "***_***.jpg")
  expect_name_to_withdraw("Napa, Mary Anne", "maryannenapa.jpg", "***.jpg")
  expect_name_to_withdraw("Mary Napa-Jones", "Jones, Mary Napa.jpg", "***, *** ***.jpg")
  expect_name_to_withdraw("Mary Napa", "MARYNAPAportrait.jpg", "******.jpg")
}

test "a name is withheld though a path spells it in plain letters" with scenarios {
  expect_name_to_withdraw("Mary Wanapiŋu", "mary-wanapingu.jpg", "***-***.jpg")
  expect_name_to_withdraw("Mary Wanapingu", "MARY_WANAPIŊU.jpg", "***_***.jpg")
  expect_name_to_withdraw("Søren Wałek", "soren_walek.jpg", "***_***.jpg")
}

test "a name with a direction mark in it is masked" with scenarios {
  expect_name_to_withdraw("Mary Napa", "mary\u{200e}napaportrait.jpg", "***.jpg")
}

test "a short name isn't found in ordinary words that spell it" with scenarios {
  with_center(() => {
    add_works_for_short_names()
    names = "--name Ina --name Andy --name Maryanne --name Odea"
    recorded = run_command("c record {names} --everyone --lifter Tom")
    give_notice(1, "Ring again in a month.")
    _ = apply_preview()
    expect stored_paths() == ["1/public/dunes.jpg", "1/public/fire.jpg", "1/public/rain.jpg"]
    expect words_in("public") == with_notices(["Ring again in a month."])
    expect listed_suspects() == [] and recorded == after_record(1, ["--name 2"])
  })
}

test "a file that a short name already holds stays held" with scenarios {
  with_center(() => {
    add_works_for_short_names()
    write_file(register_path, """
      \{"requests": [\{
        "terms": \{"scope": \{"names": ["Ina"]}, "audiences": "everyone",
          "lifters": ["Tom"], "recorded": "2026-03-01"},
        "held": \{"places": ["public/bird.jpg"]}
      }]}
      """)
    remove_file("c/shared/public/bird.jpg")
    write_file("c/private/store/1/public/bird.jpg", "bird")
    expect run_command("c preview").stdout.contains("keep      public/bird.jpg  (request 1)\n")
  })
}

test "an audience's folder that has a withheld name is pointed out" with scenarios {
  with_center(() => {
    write_file("c/shared/napa-family/a.jpg", "a")
    _ = succeed("record --name Napa --audience napa-family --lifter Tom")
    expect concerns()
      == ["the audience's folder ***-family has a withheld name, so stop sharing it"]
    expect try_apply_preview().exit_code == 3
    expect stored_paths() == ["1/napa-family/a.jpg"] and placeholder_paths() == []
  })
}

test "a folder with a withheld name is pointed out if a link keeps it there" with scenarios {
  with_center(() => {
    main_host().run_function(() => file_details.make_symlink("..", "c/shared/public/MaryNapa/up"))
    _ = succeed("record --name 'Mary Napa' --everyone --lifter Ruby")
    expect try_apply_preview().exit_code == 3
    expect run_command("c preview").stdout.ends_with("There's nothing to apply.\n")
    expect concerns() == [
      "the folder public/****** has a withheld name, but a link or a special file keeps it there",
      "public/******/up is a link or a special file, so what it shows wasn't checked",
    ]

    main_host().run_function(() => io.remove("c/shared/public/MaryNapa/up"))
    _ = apply_preview()
    expect not main_host().run_function(() => io.exists("c/shared/public/MaryNapa"))
  })
}

test "a refusal masks the name that was about to be withheld" with scenarios {
  with_center(() => {
    expect run_command("c record --name Joe --audience joe-family --lifter Tom")
      == refused("there's no folder for the audience ***-family in shared/")
  })
}

test "a withheld name isn't printed, wherever it's typed" with scenarios {
  with_center(() => {
    _ = succeed("record --name 'Mary Napa' --everyone --lifter Ruby")
    command = each(
      "c help preview",
      "c init",
      "c apply 1",
      "c suspects",
      "c include 1 public/gone.jpg",
      "c clear 1 public/river.jpg",
      "c notice 1 Hello",
      "c lift 1 --by Tom",
      "c requests --name Mary",
      "c record --work W1 --audience public --lifter Tom --review 2028-01-01",
    )
    name = each("'Mary Napa'", "-MaryNapa", "--mary-napa", "--everyone=MaryNapa", "c/MaryNapa")

    // The name goes in before one word, or takes its place.
    words = command.words().map(word => copy word)
    for at in 0..=words.size {
      for rest in at..=min(at + 1, words.size) {
        result = run_command((words[..at] + [copy name] + words[rest..]).join(" "))
        expect not (result.stdout + result.stderr).lower_ascii().contains("napa")
      }
    }
  })
}

test "init doesn't quote a path, since it doesn't know the withheld names" with scenarios {
  with_center(() => {
    _ = succeed("record --name 'Mary Napa' --everyone --lifter Ruby")
    main_host().run_function(() => io.rename("c", "MaryNapa"))
    main_host().edit_disk(disk => disk.denied = ["MaryNapa/private"])
    expect run_command("MaryNapa init") == refused("can't set up the center: access is denied")
  })
}

test "a command that waits for another doesn't quote the center's path" with scenarios {
  with_center(() => {
    _ = succeed("record --name 'Mary Napa' --everyone --lifter Ruby")
    main_host().run_function(() => io.rename("c", "MaryNapa"))
    (_, result) = tasks.all(
      () => main_host().run_function(() => {
        _lock = io.lock("MaryNapa/")
        _ = tasks.sleep(25s)
      }),
      () => {
        _ = tasks.sleep(1s)
        run_command("MaryNapa report")
      },
    )
    expect result.exit_code == 0
    expect result.stderr == "artkeep: waiting for another command to finish\n"
  })
}

test "a file that can't be read stops the preview, and its name is masked" with scenarios {
  with_center(() => {
    _ = succeed("record --name 'Mary Napa' --everyone --lifter Tom")
    main_host().edit_disk(disk => disk.denied = ["c/shared/public/MaryNapa/opening.jpg"])
    expect run_command("c preview") == refused("c/shared/public/******: access is denied")
  })
}
