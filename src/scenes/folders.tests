// Who may open a folder that comes back.
import file_details
import io
import server/scenarios { CommandResult, main_host, power_loss, write_file }
import ./helpers/commands {
  apply_preview, apply_whatever_is_left, apply_with_faults, lift_requests, succeed,
  try_apply_preview,
}
import ./helpers/disks {
  elders, group_and_mode, remove_shared, set_group_and_mode, shared_folders, stored_paths,
}
import ./helpers/setups { with_center }

const marys_folder = "members/Mary Napa"

fn withdraw_folder_for_elders() {
  write_file("c/shared/{marys_folder}/1.jpg", "portrait")
  set_group_and_mode(marys_folder, elders, 0o770)
  _ = succeed("record --name 'Mary Napa' --audience members --lifter Ruby")
  _ = apply_preview()
  expect group_and_mode(marys_folder) is none
}

fn after_return(count: Int, is_kept: Bool) -> CommandResult {
  summary = "Withdrew 0 files, and returned {count}.\n"
  if is_kept { return CommandResult { exit_code: 0, stdout: summary } }
  CommandResult {
    exit_code: 3,
    stdout: "{summary}attention: couldn't keep who may open {marys_folder}\n",
  }
}

test "a folder for elders comes back with its group and mode" with scenarios {
  with_center(() => {
    withdraw_folder_for_elders()
    _ = succeed("lift 1 --by Ruby")
    expect apply_preview() == "Withdrew 0 files, and returned 1.\n"
    expect group_and_mode(marys_folder) == (elders, 0o770)
  })
}

test "a folder is closed if another, with other readers, was removed from its path" with scenarios {
  with_center(() => {
    withdraw_folder_for_elders()
    is_alike = each(false, true)
    write_file("c/shared/{marys_folder}/2.jpg", "another portrait")
    if is_alike { set_group_and_mode(marys_folder, elders, 0o770) }
    _ = apply_preview()
    _ = succeed("lift 1 --by Ruby")
    expect try_apply_preview() == after_return(2, is_kept: is_alike)
    expect group_and_mode(marys_folder) == if is_alike { (elders, 0o770) } else { (0, 0o700) }
  })
}

test "a folder is closed though its first files were away when the other went" with scenarios {
  with_center(() => {
    withdraw_folder_for_elders()
    main_host().run_function(() => io.rename("c/private/store/1", "c/private/away"))
    write_file("c/shared/{marys_folder}/2.jpg", "another portrait")
    expect try_apply_preview().exit_code == 3
    main_host().run_function(() => io.rename("c/private/away", "c/private/store/2"))
    _ = succeed("lift 1 --by Ruby")
    expect try_apply_preview() == after_return(2, is_kept: false)
  })
}

test "a folder that has come back can be changed, and comes back that way next time"
    with scenarios {
  with_center(() => {
    withdraw_folder_for_elders()
    _ = succeed("lift 1 --by Ruby")
    _ = apply_preview()
    set_group_and_mode(marys_folder, 0, 0o775)
    _ = succeed("record --name 'Mary Napa' --audience members --lifter Ruby")
    _ = apply_preview()
    _ = succeed("lift 2 --by Ruby")
    _ = apply_preview()
    expect group_and_mode(marys_folder) == (0, 0o775)
  })
}

test "a folder that an older version removed is closed if its group mattered" with scenarios {
  with_center(() => {
    write_file("c/private/store/1/{marys_folder}/1.jpg", "portrait")
    mode = each(0o750, 0o705, 0o755)
    main_host().run_function(() => file_details.chmod("c/private/store/1/members/Mary Napa", mode))
    write_file(
      "c/private/requests.json",
      """
        \{"requests": [\{
          "terms": \{"scope": \{"names": ["Mary Napa"]}, "audiences": "everyone",
            "lifters": ["Ruby"], "recorded": "2026-03-01"},
          "held": \{"places": ["members/mary napa/1.jpg"]}
        }]}
        """,
    )
    _ = succeed("lift 1 --by Ruby")
    expect try_apply_preview() == after_return(1, is_kept: mode == 0o755)
    expect group_and_mode(marys_folder) == (0, if mode == 0o755 { mode } else { 0o700 })
  })
}

test "files come back into a folder that its owner can't write to" with scenarios {
  with_center(() => {
    write_file("c/shared/{marys_folder}/1.jpg", "portrait")
    set_group_and_mode(marys_folder, elders, 0o550)
    main_host().edit_disk(disk => disk.ignores_modes = true)
    _ = succeed("record --name 'Mary Napa' --audience members --lifter Ruby")
    _ = apply_preview()
    main_host().edit_disk(disk => disk.ignores_modes = false)
    _ = succeed("lift 1 --by Ruby")
    expect apply_preview() == "Withdrew 0 files, and returned 1.\n"
    expect group_and_mode(marys_folder) == (elders, 0o550)
  })
}

test "a file stays in the store if its folder can't even be closed" with scenarios {
  with_center(() => {
    withdraw_folder_for_elders()
    _ = succeed("lift 1 --by Ruby")
    main_host().edit_disk(disk => disk.fixed_mode = 0o755)
    expect try_apply_preview().exit_code == 1
    expect group_and_mode(marys_folder) is none and stored_paths() == ["1/{marys_folder}/1.jpg"]
  })
}

test "whatever fails, a folder comes back only with its group and mode" with scenarios {
  set_time_limit(120s)
  with_center(() => {
    withdraw_folder_for_elders()
    _ = succeed("lift 1 --by Ruby")
    apply_with_faults()
    if group_and_mode(marys_folder) is some(found) { expect found == (elders, 0o770) }
    apply_whatever_is_left()
    power_loss()
    expect group_and_mode(marys_folder) == (elders, 0o770)
    expect shared_folders().filter(folder => folder.starts_with("members/"))
      == ["members/", "{marys_folder}/"]
  })
}

type Mode = Int where 0 <= it <= 0o7777
type Group = Int where 0 <= it <= 3
data Permissions { group: Group, mode: Mode }

// How two folders, one inside the other, come to be gone while their file is in the store.
type Departure =
  | with_the_file
  | after_the_file(Permissions)  // they had these when the file was withdrawn
  | deleted_by_staff

const nested_folders: List<Text> = ["public/MaryNapa", "public/MaryNapa/old"]

fn set_nested_folders(permissions: [Permissions; 2]) {
  for index, folder in nested_folders {
    set_group_and_mode(folder, permissions[index].group, permissions[index].mode)
  }
}

// Returns how many requests it took.
fn send_folders_away(permissions: [Permissions; 2], departure: Departure) -> Int {
  write_file("c/shared/public/MaryNapa/old/1.jpg", "opening")
  set_nested_folders(
    if departure is :after_the_file(earlier) { [earlier, earlier] } else { permissions }
  )
  if departure is not :with_the_file {
    _ = succeed("record --work F1 --everyone --lifter Tom")
    _ = apply_preview()
  }

  if departure is :deleted_by_staff {
    remove_shared(nested_folders[0])
    return 1
  }

  set_nested_folders(permissions)
  _ = succeed("record --name 'Mary Napa' --everyone --lifter Tom")
  _ = apply_preview()
  if departure is :with_the_file { 1 } else { 2 }
}

// Only root may give a folder to a group that isn't its own.
test "a folder comes back as it was, or else open to its owner alone" (
  permissions: [Permissions; 2],
  departure: Departure,
  is_root: Bool,
  own_group: Group,
  umask: Mode,
  is_on_another_disk: Bool,
) with scenarios {
  set_time_limit(120s)
  with_center(() => {
    main_host().edit_disk(disk => {
      disk.ignores_modes = true
      disk.default_umask = umask & 0o077
      if is_on_another_disk { disk.mount("c/shared") }
    })

    lift_requests(1, send_folders_away(permissions, departure))
    expect group_and_mode(nested_folders[0]) is none
    main_host().edit_disk(disk => {
      disk.user = if is_root { 0 } else { 1000 }
      disk.group = own_group
    })

    result = try_apply_preview()
    var lines: List<Text> = ["Withdrew 0 files, and returned 3."]
    for index, folder in nested_folders {
      was = permissions[index]
      if is_root or was.group == own_group {
        expect group_and_mode(folder) == (was.group, was.mode)
      } else {
        expect group_and_mode(folder) is some((_, mode)) and mode == 0o700
        lines.push("attention: couldn't keep who may open {folder}")
      }
    }

    expect result.stdout == lines.join("\n") + "\n"
    expect result.exit_code == if lines.size == 1 { 0 } else { 3 }
  })
}
