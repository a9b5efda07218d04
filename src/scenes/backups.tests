// Setting up a center, and what happens when its register is damaged, lost or restored.
import io
import server/scenarios {
  CommandResult, main_host, power_loss, read_file, remove_file, run_command, write_file,
}
import ./helpers/commands {
  after_record, apply_preview, lift_requests, refused, run_without_changes, succeed,
  try_apply_preview,
}
import ./helpers/disks { backup, files_in, register_path }
import ./helpers/setups {
  SmallIndex, sample_catalog, store_poster_for_the_river, with_center, with_river_to_withdraw,
}

fn refused_as_older(requests_had: Int) -> CommandResult {
  refused(
    "private/requests.json is older than this center, whose last request was {requests_had}. "
      + "Restore a newer backup, or see README.md"
  )
}

test "init starts a catalog only where there's none" with scenarios {
  with_center(() => {
    expect read_file("c/catalog.csv") == sample_catalog
    expect run_command("new init").exit_code == 0
    expect read_file("new/catalog.csv") == "id,title,artist,shows,crop_of,contains,files\n"
  })
}

test "init accepts a store that's a new disk" with scenarios {
  with_center(() => {
    main_host().run_function(() => io.make_folders("new/private/store/lost+found"))
    expect run_command("new init").exit_code == 0
  })
}

test "a register that's missing or damaged is never taken for an empty one" with scenarios {
  with_center(() => {
    expect run_command("elsewhere requests")
      == refused("there's no private/requests.json there. For a new center, run init")
    write_file("c/private/requests.json", `{"Mary Napa": 1}`)
    expect run_command("c record --name Joe --everyone --lifter Tom")
      == refused("private/requests.json is damaged. Restore it from a backup")
    expect run_command("c init") == refused("this center is already set up")
    expect read_file("c/private/requests.json") == `{"Mary Napa": 1}`
  })
}

test "init doesn't start an empty register while files are withdrawn" with scenarios {
  with_center(() => {
    _ = succeed("record --name 'Mary Napa' --everyone --lifter Ruby")
    _ = apply_preview()
    remove_file("c/private/requests.json")
    expect run_command("c init")
      == refused("the store is in use, so restore private/requests.json from a backup")
    expect read_file("c/private/requests.json") is none
  })
}

test "restoring a backup doesn't return a file that a later request holds" with scenarios {
  with_center(() => {
    store_poster_for_the_river()
    lift_requests(1, 1)
    _ = apply_preview()
    older = backup()
    store_poster_for_the_river()
    newer = backup()
    write_file(register_path, older)
    command = each(
      "preview",
      "apply 1",
      "record --work W1 --everyone --lifter Tom",
      "suspects",
      "include 1 public",
      "clear 1 public/river.jpg",
      "notice 1 Hello",
      "lift 1 --by Tom",
      "requests",
      "report",
    )
    expect run_without_changes(command) == refused_as_older(2)
    write_file(register_path, newer)
    expect succeed("preview").ends_with("(request 2)\nThere's nothing to apply.\n")
  })
}

// What staff do with a register. Each state that it has been in is a backup that they may restore.
type RegisterStep =
  | record
  | lift(index: SmallIndex)
  | apply
  | restore(age: SmallIndex)
  | start_afresh

// The register is lost, and there's no backup.
fn start_afresh() {
  remove_file(register_path)
  main_host().run_function(() => io.remove_tree("c/private/store"))
  _ = succeed("init")
}

test "a register is refused exactly when its center has had more requests" (
  steps: [RegisterStep; 8],
) with scenarios {
  set_time_limit(120s)
  with_center(() => {
    var backups: List<(Text, Int)> = [(backup(), 0)], in_register = 0, had = 0
    for step in [RegisterStep.record] + steps[..] {
      match step {
        :record => if run_command("c record --work W1 --everyone --lifter Tom").exit_code == 0 {
          in_register += 1
          had += 1
        }
        :lift(index) => { _ = run_command("c lift {index + 1} --by Tom") }
        :apply => if run_command("c preview").stdout.contains("run: apply ") {
          _ = try_apply_preview()
        }
        :restore(age) => {
          (register, count) = backups[max(backups.size - 1 - age, 0)]
          write_file(register_path, register)
          in_register = count
        }
        :start_afresh => {
          start_afresh()
          backups.clear()
          in_register = 0
          had = 0
        }
      }

      backups.push((backup(), in_register))
      if in_register < had {
        expect run_without_changes("preview") == refused_as_older(had)
      } else {
        expect succeed("requests").count("  recorded: ") == in_register
      }
    }
  })
}

test "no crash makes a register look older, and a request that's been shown is counted"
    with scenarios {
  set_time_limit(120s)
  with_center(() => {
    if each(false, true) { _ = succeed("record --work W2 --everyone --lifter Tom") }
    older = backup()
    var shown = ""
    simulate(() => {
      shown = run_command("c record --work W1 --everyone --lifter Tom").stdout
      if shown.is_empty() { shown = run_command("c preview").stdout }
    })

    power_loss()
    count = succeed("requests").count("  recorded: ")
    if shown.contains("Recorded") or shown.contains("public/river.jpg") {
      write_file(register_path, older)
      expect run_command("c requests") == refused_as_older(count)
    }
  })
}

test "whatever fails as staff start afresh, the new register isn't refused" with scenarios {
  set_time_limit(120s)
  with_center(() => {
    _ = succeed("record --work W1 --everyone --lifter Tom")
    main_host().run_function(() => io.remove("c/private/requests.json"))
    simulate(() => { _ = run_command("c init") })
    power_loss()
    if read_file(register_path) is none { _ = succeed("init") }
    expect succeed("requests") == "No requests have been recorded.\n"
  })
}

test "a center that an older version set up is guarded once its register is saved or previewed"
    with scenarios {
  with_river_to_withdraw(() => {
    _ = succeed(each("preview", "notice 1 Hello", "lift 1 --by 'Ann Hill'", "apply 62041758"))
    write_file(register_path, `{"requests": []}`)
    expect run_without_changes("preview") == refused_as_older(2)
  })
}

test "a register is refused though all of an older private/ was copied over the new"
    with scenarios {
  with_center(() => {
    store_poster_for_the_river()
    older = files_in("private")
    _ = succeed("record --work W2 --everyone --lifter Tom")
    for path, contents in older { write_file("c/private/{path}", contents) }
    expect run_without_changes("preview") == refused_as_older(2)
  })
}

test "an init that's refused doesn't let an older register in" with scenarios {
  with_center(() => {
    older = backup()
    store_poster_for_the_river()
    if each(false, true) { remove_file(register_path) }
    expect run_command("c init").exit_code == 1
    write_file(register_path, older)
    expect run_without_changes("preview") == refused_as_older(1)
  })
}

test "staff can go on with an older register, and record the lost request again" with scenarios {
  with_center(() => {
    store_poster_for_the_river()
    lift_requests(1, 1)
    _ = apply_preview()
    older = backup()
    store_poster_for_the_river()
    write_file(register_path, older)
    remove_file("c/private/last-request-2")
    expect run_command("c record --work W1 --everyone --lifter Tom") == after_record(2, [])
    expect succeed("preview").ends_with("(request 2)\nThere's nothing to apply.\n")
  })
}
