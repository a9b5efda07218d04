// The centers that scenes start from.
import server/scenarios { write_file }
import ../../main { with_machine }
import ../../placeholders
import ./commands { apply_preview, give_notice, record_unmatched, succeed }
import ./disks { stored_paths }

// Runs a scene on a new machine, in a center that had these files before `init`. Its folder is c.
pub fn with_center_of(files: [(Text, Text)], scene: fn()) {
  with_machine(() => {
    for (path, contents) in files { write_file("c/{path}", contents) }
    expect succeed("init")
      == "Done. Make a folder in shared/ for each audience, and fill in catalog.csv.\n"
    scene()
  })
}

pub const catalog_header = "id,title,artist,shows,crop_of,contains,files"

pub const sample_catalog = """
  id,title,artist,shows,crop_of,contains,files
  W1,River,Ann Hill,,,,public/river.jpg
  W2,Hills,Joe West,,,,members/hills.jpg
  C1,River (detail),,,W1,,public/web/detail.jpg
  F1,At the opening,,Mary Napa,,,public/MaryNapa/opening.jpg
  P1,Poster,,,,C1;W2;F1,public/poster.pdf

  """

const sample_files: List<(Text, Text)> = [
  ("catalog.csv", sample_catalog),
  ("shared/members/IMG_1.jpg", "river"),
  ("shared/members/hills.jpg", "hills"),
  ("shared/public/MaryNapa/opening.jpg", "opening"),
  ("shared/public/poster.pdf", "poster"),
  ("shared/public/river.jpg", "river"),
  ("shared/public/web/detail.jpg", "detail"),
]

pub fn with_center(scene: fn()) { with_center_of(sample_files, scene) }

// Runs a scene for the first operation, the second and so on, until it returns false.
pub fn at_each_operation(scene: fn(Int) -> Bool) {
  var operation = 0, has_more = true
  while has_more {
    operation += 1
    with_center(() => { has_more = scene(operation) })
  }
}

pub fn set_poster_parts(parts: Str) {
  write_file("c/catalog.csv", sample_catalog.replace("C1;W2;F1", parts))
}

pub fn store_poster_for_the_river() {
  _ = succeed("record --work W1 --everyone --lifter Tom")
  _ = apply_preview()
}

// The poster's row loses the hills, and the river's request is lifted.
pub fn expect_poster_to_wait_for_the_hills() {
  set_poster_parts("C1")
  _ = succeed("lift 1 --by Tom")
  expect succeed("preview").contains("keep      public/poster.pdf  (request 2)\n")
  _ = apply_preview()
  expect stored_paths() == ["1/public/poster.pdf", "2/members/hills.jpg"]
  _ = succeed("lift 2 --by Ruby")
  expect apply_preview() == "Withdrew 0 files, and returned 2.\n"
}

pub fn withhold_zed() {
  record_unmatched("--name", "'Zed Ray' --audience public --lifter Tom")
}

// Two requests cover the poster, and its placeholder has both of their notices.
pub fn store_poster_with_notices() {
  for _ in 0..2 { _ = succeed("record --work P1 --everyone --lifter Tom") }
  give_notice(1, "Ask Zed Ray.")
  give_notice(2, "Ring us.")
  _ = apply_preview()
}

// A register that was saved before there were includes, clearances or notices has to open too.
const register_holding_five_files = """
  \{"requests": [
    \{
      "terms": \{"scope": \{"works": [], "portraits": [], "names": ["Mary Napa"]},
        "audiences": "everyone", "lifters": ["Ruby Lane"], "recorded": "2026-03-01"},
      "held": \{"places": ["public/mary-napa.jpg", "public/mary-napa-2.jpg"], "contents": [
        \{"size": 4, "digest": "2c8b08da5ce60398e1f19af0e5dccc744df274b826abe585eaba68c525434806"},
        \{"size": 4, "digest": "27dd8ed44a83ff94d557f9fd0412ed5a8cbca69ea04922d88c01184a07300a5a"}
      ]}
    },
    \{
      "terms": \{"scope": \{"works": [], "portraits": [], "names": ["Joe West"]},
        "audiences": "everyone", "lifters": ["Ruby Lane"], "recorded": "2026-03-01"},
      "held": \{"places": ["public/joe-west.jpg", "public/joe-west-2.jpg"], "contents": [
        \{"size": 6, "digest": "f6936912184481f5edd4c304ce27c5a1a827804fc7f329f43d273b8621870776"},
        \{"size": 5, "digest": "ab929fcd5594037960792ea0b98caf5fdaf6b60645e4ef248c28db74260f393e"}
      ]}
    },
    \{
      "terms": \{"scope": \{"works": [], "portraits": [], "names": ["Mary K. Napa"]},
        "audiences": "everyone", "lifters": ["Ruby Lane"], "recorded": "2026-03-01"},
      "lifting": \{"by": "Ruby Lane", "on": "2026-09-01"},
      "held": \{"places": ["public/old.jpg"], "contents": [
        \{"size": 5, "digest": "ac169f9fb7cb48d431466d7b3bf2dc3e1d2e7ad6630f6b767a1ac1801c496b35"}
      ]}
    }
  ]}
  """

// Of the five files that they hold, the store has one.
pub fn with_files_gone_from_the_store(scene: fn()) {
  with_center_of([("shared/public/hills.jpg", "hills\n")], () => {
    write_file("c/private/requests.json", register_holding_five_files)
    write_file("c/private/store/1/public/joe-west.jpg", "three\n")
    write_file("c/shared/public/WITHHELD.txt", placeholders.sentence)
    scene()
  })
}

// A register that was saved before there were includes, clearances or notices has to open too.
const river_and_hills_register = """
  \{"requests": [
    \{
      "terms": \{"scope": \{"works": ["W1"], "portraits": [], "names": []},
        "audiences": "everyone", "lifters": ["Ann Hill"], "recorded": "2026-03-01"},
      "held": \{"places": [], "contents": []}
    },
    \{
      "terms": \{"scope": \{"works": ["W2"], "portraits": [], "names": []},
        "audiences": \{"only": ["public"]}, "lifters": ["Joe West"], "recorded": "2026-03-01"},
      "lifting": \{"by": "Joe West", "on": "2026-09-01"},
      "held": \{"places": [], "contents": []}
    }
  ]}
  """

// Request 1 is for the river, which is still shared, and request 2 has been lifted.
pub fn with_river_to_withdraw(scene: fn()) {
  rows = "W1,River,Ann Hill,,,,public/river.jpg\nW2,Hills,Joe West,,,,public/hills.jpg\n"
  files: List<(Text, Text)> = [
    ("catalog.csv", "{catalog_header}\n{rows}"),
    ("shared/public/river.jpg", "river\n"),
    ("shared/public/hills.jpg", "hills\n"),
  ]
  with_center_of(files, () => {
    write_file("c/private/requests.json", river_and_hills_register)
    scene()
  })
}

pub const suspects_catalog = """
  id,title,artist,shows,crop_of,contains,files
  W1,Water,Mary Kame Napa,,,,members/water.tif
  W2,Hills,Mary Napa,,,,public/hills.jpg
  W3,Rain,Ann Napa,,,,public/rain.jpg
  W4,Dunes,Joe West,,,,public/dunes.jpg
  P1,Spring show,,,,W2,public/poster.pdf
  F1,At work,,Joe West,,,public/thumb_water.jpg

  """

const suspects_files: List<(Text, Text)> = [
  ("catalog.csv", suspects_catalog),
  ("shared/members/water.tif", "water master\n"),
  ("shared/members/water-150.jpg", "water 150\n"),
  ("shared/members/joe-west.jpg", "joe\n"),
  ("shared/public/Water-300x200.jpg", "water 300\n"),
  ("shared/public/water-tank.jpg", "tank\n"),
  ("shared/public/waterhole.jpg", "waterhole\n"),
  ("shared/public/M_Napa_2019.jpg", "portrait\n"),
  ("shared/public/artists.html", "<li>Ann Napa</li>\n<li>Mary Kame Napa</li>\n"),
  ("shared/public/prices.csv", "Ann Napa,900\nMary Hill,700\nJoe West,800\n"),
  ("shared/public/hills.jpg", "hills\n"),
  ("shared/public/img_7.jpg", "hills\n"),
  ("shared/public/hills-150x150.jpg", "hills 150\n"),
  ("shared/public/rain.jpg", "rain\n"),
  ("shared/public/dunes.jpg", "dunes\n"),
  ("shared/public/poster.pdf", "poster\n"),
]

// A register that was saved before there were includes, clearances or notices has to open too.
const suspects_register = """
  \{"requests": [
    \{
      "terms": \{"scope": \{"works": [], "portraits": [], "names": ["Mary Kame Napa"]},
        "audiences": \{"only": ["public"]}, "lifters": ["Ruby Lane"], "recorded": "2026-03-01"},
      "held": \{"places": [], "contents": []}
    },
    \{
      "terms": \{"scope": \{"works": [], "portraits": ["Joe West"], "names": []},
        "audiences": "everyone", "lifters": ["Ruby Lane"], "recorded": "2026-03-01"},
      "held": \{"places": ["public/thumb_water.jpg"], "contents": [
        \{"size": 12, "digest": "fcdcaf35f2c9ec360a4591f26f251be73c9eeb597666d0201aeac9954a7e158d"}
      ]}
    }
  ]}
  """

// A name is withheld from the public, but none of that artist's files there has all of it.
pub fn with_suspects(scene: fn()) {
  with_center_of(suspects_files, () => {
    write_file("c/private/requests.json", suspects_register)
    write_file("c/private/store/1/public/thumb_water.jpg", "joe at work\n")
    write_file("c/shared/public/WITHHELD.txt", placeholders.sentence)
    scene()
  })
}

// With so few values, drawn steps often meet at the same request or file.
pub type SmallIndex = Int where 0 <= it <= 3
