// The centers that scenes start from.
import server/scenarios { write_file }
import ../../main { with_machine }
import ./commands { apply_preview, record_unmatched, succeed }
import ./disks { stored_paths }

// Runs a scene on a new machine, in a center that had these files before `init`. Its folder is c.
pub fn with_center_of(files: [(Text, Text)], scene: fn()) {
  with_machine(() => {
    for (path, contents) in files { write_file("c/{path}", contents) }
    expect succeed("init")
      == "Done. Make a folder in shared/ for each audience, and fill in catalog.csv.\n"
    scene()
  })
}

pub const catalog_header = "id,title,artist,shows,crop_of,contains,files"

pub const sample_catalog = """
  id,title,artist,shows,crop_of,contains,files
  W1,River,Ann Hill,,,,public/river.jpg
  W2,Hills,Joe West,,,,members/hills.jpg
  C1,River (detail),,,W1,,public/web/detail.jpg
  F1,At the opening,,Mary Napa,,,public/MaryNapa/opening.jpg
  P1,Poster,,,,C1;W2;F1,public/poster.pdf

  """

const sample_files: List<(Text, Text)> = [
  ("catalog.csv", sample_catalog),
  ("shared/members/IMG_1.jpg", "river"),
  ("shared/members/hills.jpg", "hills"),
  ("shared/public/MaryNapa/opening.jpg", "opening"),
  ("shared/public/poster.pdf", "poster"),
  ("shared/public/river.jpg", "river"),
  ("shared/public/web/detail.jpg", "detail"),
]

pub fn with_center(scene: fn()) { with_center_of(sample_files, scene) }

// Runs a scene for the first operation, the second and so on, until it returns false.
pub fn at_each_operation(scene: fn(Int) -> Bool) {
  var operation = 0, has_more = true
  while has_more {
    operation += 1
    with_center(() => { has_more = scene(operation) })
  }
}

pub fn set_poster_parts(parts: Str) {
  write_file("c/catalog.csv", sample_catalog.replace("C1;W2;F1", parts))
}

pub fn store_poster_for_the_river() {
  _ = succeed("record --work W1 --everyone --lifter Tom")
  _ = apply_preview()
}

// The poster's row loses the hills, and the river's request is lifted.
pub fn expect_poster_to_wait_for_the_hills() {
  set_poster_parts("C1")
  _ = succeed("lift 1 --by Tom")
  expect succeed("preview").contains("keep      public/poster.pdf  (request 2)\n")
  _ = apply_preview()
  expect stored_paths() == ["1/public/poster.pdf", "2/members/hills.jpg"]
  _ = succeed("lift 2 --by Ruby")
  expect apply_preview() == "Withdrew 0 files, and returned 2.\n"
}

pub fn withhold_zed() {
  record_unmatched("--name", "'Zed Ray' --audience public --lifter Tom")
}
