import ./decisions { Action }
import ./samples { file }

// These look like the punctuation of an agenda, so that two of them could pass for one.
const path_lists: List<List<Text>> = [
  [],
  ["a"],
  ["b"],
  ["a", "b"],
  ["ab"],
  ["a, b"],
  [`a", "b`],
  ["a], to_remove: [b"],
]

fn possible_decisions() -> List<List<Decision>> {
  var possible: List<List<Decision>> = [[]]
  holder_lists: List<List<Size>> = [[0], [1], [0, 1]]
  files = [
    file("a", "1"),
    file("b", "1"),
    file("a", "2"),
    file("a", "1", batch: 1),
    file("a", "1", batch: 2),
  ]
  for found in files {
    for action in [Action.withdraw, :keep, :restore, :drop_spare, :stuck(:place_taken)] {
      for holders in holder_lists { possible.push([Decision { file: found, holders, action }]) }
    }
  }

  possible
}

test "no two sets of placeholders, folders and drafts have the same agenda" {
  var seen = Set<Text>()
  for to_add in path_lists {
    for to_remove in path_lists {
      for folders_to_remove in path_lists {
        wanted = to_add.map(path => Placeholder {
          path,
          holders: [0],
          words: placeholders.sentence,
          was: none,
        })

        changes = Changes { wanted, to_remove, folders_to_remove }
        for drafts in path_lists { expect seen.add(agenda([], changes, drafts).join("")) }
      }
    }
  }
}

test "no two sets of words to write have the same agenda" {
  var possible: List<List<Placeholder>> = [[]]
  for was in [none, some("old")] {
    for words in [placeholders.sentence, "a\n", "b\n", "a\nwrite b\n"] {
      possible.push([Placeholder { path: "a", holders: [0], words, was }])
    }
  }

  var seen = Set<Text>()
  for first in possible {
    for second in possible {
      wanted = first + second.map(placeholder => Placeholder { ..placeholder, path: "b" })
      changes = Changes { wanted, to_remove: [], folders_to_remove: [] }
      expect seen.add(agenda([], changes, []).join(""))
    }
  }
}

test "no two sets of moves have the same agenda" {
  nothing = Changes { wanted: [], to_remove: [], folders_to_remove: [] }
  possible = possible_decisions()
  var seen = Set<Text>()
  for first in possible {
    for second in possible {
      if first.is_empty() and not second.is_empty() { continue }
      expect seen.add(agenda(first + second, nothing, []).join(""))
    }
  }
}

// This has every kind of entry, and a path that's escaped when it's printed in a list.
test "a code stays the same from one version to the next" {
  changes = Changes {
    wanted: [
      Placeholder { path: "a", holders: [0], words: placeholders.sentence, was: none },
      Placeholder { path: "ŋ \"b\"\n", holders: [0], words: "Ring us.\n", was: none },
      Placeholder { path: "c", holders: [0], words: placeholders.sentence, was: "Ring us.\n" },
    ],
    to_remove: ["d", "e"],
    folders_to_remove: ["f"],
  }

  decisions = possible_decisions().flat_map(possible => copy possible)
  expect checksum(agenda(decisions, changes, ["g"])) == "40864212"
}
