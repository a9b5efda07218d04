// An apply keeps its preview's promises when files, folders and links get in each other's way.
import file_details
import server/scenarios { main_host, run_command, write_file }
import ./helpers/commands { after_record, give_notice, lift_requests }
import ./helpers/disks { artworks, remove_shared, shared_folders }
import ./helpers/promises { expect_apply_to_match_preview }
import ./helpers/setups { with_center_of }

// Any of these may be a file's name or a folder's.
table PathPart | word: Str {
  public       | "public"
  number       | "1"
  withheld     | "Napa"
  placeholder  | "WITHHELD.txt"
  draft        | ".artkeep-draft"
}

type PathParts = List<PathPart> where 1 <= it.size <= 3
type UploadSize = Int where 0 <= it <= 3

data Upload {
  parts: PathParts,
  size: UploadSize = 1,
  is_link: Bool = false,
  is_restricted: Bool = true,
}

type Uploads = List<Upload> where it.size <= 4

// Staff add files, record a request for some of them, and may lift the requests before it. After
// the apply, they may delete the folders inside each audience's.
data Round {
  uploads: Uploads,
  withholds_name: Bool = false,
  lifts_earlier: Bool = false,
  clears_folders: Bool = true,
  has_notice: Bool = false,
}

fn path_of(parts: [PathPart]) -> Text { parts.map(part => part.word).join("/") }
fn Upload.path(self) -> Text { path_of(@parts) }

// An upload replaces whatever is in its way.
fn Upload.put(self) {
  for depth in 1..=@parts.size {
    above = path_of(@parts[..depth])
    if depth == @parts.size or not shared_folders().has("{above}/") { remove_shared(above) }
  }

  write_file("c/shared/{@path()}", "x".repeat(@size))
  if @is_link {
    remove_shared(@path())
    shared: Path = "c/shared"
    location = shared.inside(@path()) else panic("it's below shared/")
    main_host().run_function(() => file_details.make_symlink("nowhere", location))
  }
}

fn play_rounds(rounds: [Round], is_on_another_disk: Bool) {
  with_center_of([], () => {
    if is_on_another_disk { main_host().edit_disk(disk => disk.mount("c/shared")) }
    var rows = "id,title,artist,shows,crop_of,contains,files\n", lifted = 0
    for index, round in rounds {
      for upload in round.uploads { upload.put() }
      paths = round.uploads.filter(upload => upload.is_restricted).map(upload => upload.path())
      rows.add("W{index},,,,,,{paths.join(";")}\n")
      write_file("c/catalog.csv", rows)
      name = if round.withholds_name { "--name Napa" } else { "" }
      is_mentioned = rows.contains("Napa") or artworks().any(((path, _)) => path.contains("Napa"))
      unmatched: List<Text> = if round.withholds_name and not is_mentioned {
        ["--name 1"]
      } else {
        []
      }

      expect run_command("c record --work W{index} {name} --everyone --lifter Tom")
        == after_record(index + 1, unmatched)
      if round.has_notice { give_notice(index + 1, "Round {index}.") }
      if round.lifts_earlier {
        lift_requests(lifted + 1, index)
        lifted = index
      }

      expect_apply_to_match_preview()
      for folder in shared_folders() {
        if round.clears_folders and folder.count("/") == 2 {
          remove_shared(folder.trim_suffix("/"))
        }
      }
    }

    lift_requests(lifted + 1, rounds.size)
    expect_apply_to_match_preview()
  })
}

type Rounds = List<Round> where it.size <= 3

test "apply does all that was previewed, wherever the files are" (
  rounds: Rounds,
  is_on_another_disk: Bool,
) with scenarios {
  set_time_limit(120s)
  play_rounds(rounds, is_on_another_disk)
}

// Drawn paths seldom meet, so this tries every pair of some that do.
test "apply does all that was previewed, however two paths overlap" with scenarios {
  set_time_limit(120s)
  paths: List<PathParts> = [
    [:public],
    [:public, :withheld],
    [:public, :withheld, :number],
    [:public, :placeholder],
    [:public, :placeholder, :number],
  ]
  first = Round { uploads: [Upload { parts: each(paths) }] }
  second = Round {
    uploads: [Upload { parts: each(paths), size: 2, is_link: each(false, true) }],
    withholds_name: each(false, true),
    lifts_earlier: each(false, true),
  }

  play_rounds([first, second], is_on_another_disk: false)
}
