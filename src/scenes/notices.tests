// A family's own words: saving them, showing them in placeholders, and masking names in them.
import server/scenarios { check_all_or_nothing, check_concurrent, power_loss, write_file }
import ../placeholders
import ./helpers/commands {
  after_notice, apply_command, apply_preview, apply_whatever_is_left, apply_with_faults,
  give_notice, lift_requests, previewed_code, record_unmatched, refused, run_without_changes,
  succeed, without_code,
}
import ./helpers/disks {
  elders, files_in, group_and_mode, set_group_and_mode, with_notices, words_in,
}
import ./helpers/promises { expect_update_to }
import ./helpers/setups {
  store_poster_with_notices, with_center, with_river_to_withdraw, withhold_zed,
}

fn listed_notices() -> List<Text> {
  succeed("requests").lines().filter_map(line => copy try line.strip_prefix("  notice: "))
}

test "a notice is saved, listed and removed" with scenarios {
  with_river_to_withdraw(() => {
    give_notice(1, "  The family asks that this painting rest for now. Please ring the office. ")
    expect run_without_changes("notice 2 'Please ring the office.'")
      == refused("request 2 has been lifted")
    expect run_without_changes("notice 3 'Please ring the office.'")
      == refused("there's no request 3")
    expect run_without_changes("notice 1 'One line.\nAnother line.'").exit_code == 2
    expect succeed("requests") == """
      Request 1: in force
        recorded: 2026-03-01
        work: W1
        withheld from: everyone
        may be lifted by: Ann Hill
        notice: The family asks that this painting rest for now. Please ring the office.
      Request 2: lifted on 2026-09-01 by Joe West
        recorded: 2026-03-01
        work: W2
        withheld from: public
        may be lifted by: Joe West

      """
    expect succeed("notice 1 '{each(" ", "", "\u{a0} ")}'") == after_notice("Removed", 1)
    expect not succeed("requests").contains("notice")
    expect succeed("apply 62041758") == "Withdrew 1 file, and returned 0.\n"
  })
}

test "a notice replaces the last, outlasts a lift, and isn't in the report" with scenarios {
  with_center(() => {
    _ = succeed("record --name 'Mary Napa' --everyone --lifter Ruby")
    report = succeed("report")
    write_file("c/catalog.csv", "broken")
    give_notice(1, "Ring us.")
    give_notice(1, "Ring the family of Mary Napa.")
    expect succeed("requests").ends_with("by: Ruby\n  notice: Ring the family of *** ***.\n")
    expect succeed("report") == report
    _ = succeed("lift 1 --by Ruby")
    expect succeed("requests").ends_with("by: Ruby\n  notice: Ring the family of Mary Napa.\n")
  })
}

test "a notice is one line of up to 300 characters, and a wrong one isn't quoted" with scenarios {
  with_river_to_withdraw(() => {
    give_notice(1, "ŋ".repeat(300))
    too_long = "ŋ".repeat(297)
    ending = each(too_long, "\n", "\r", "\t", "\u{1b}", "\u{7f}", "\u{85}", "\u{2028}", "\u{2029}")
    result = run_without_changes("notice 1 'Napa{ending}'")
    expect (result.exit_code, result.stdout) == (2, "") and not result.stderr.contains("Napa")
  })
}

test "a notice is saved wholly or not at all, and takes its turn" with scenarios {
  set_time_limit(120s)
  with_river_to_withdraw(() => {
    give_notice(1, "First.")
    if each(false, true) {
      check_all_or_nothing("c notice 1 Second.", reads: ["c requests"])
    } else {
      other = each("c notice 1 Third.", "c lift 1 --by 'Ann Hill'", apply_command())
      check_concurrent("c notice 1 Second.", other, reads: ["c requests", "c preview"])
    }
  })
}

test "a placeholder has the notices of its own files' requests, and goes with them" with scenarios {
  with_center(() => {
    before = files_in("shared")
    _ = succeed("record --work W2 --audience public --lifter Tom")
    _ = succeed("record --work W1 --everyone --lifter Tom")
    _ = succeed("record --name 'Mary Napa' --everyone --lifter Tom")
    _ = succeed("record --work P1 --everyone --lifter Tom")
    give_notice(4, " River. ")
    give_notice(3, "Opening.")
    give_notice(2, "River.")
    give_notice(1, "Hills.")
    _ = apply_preview()
    expect words_in("public") == with_notices(["Hills.", "River.", "Opening."])
    expect words_in("public/web") == with_notices(["River."])
    expect words_in("members") == with_notices(["River."])
    expect succeed("preview").ends_with("There's nothing to apply.\n")
    lift_requests(1, 4)
    _ = apply_preview()
    expect files_in("shared") == before
  })
}

test "a notice doesn't repeat the standard sentence" with scenarios {
  with_river_to_withdraw(() => {
    _ = succeed("notice 1 \"{placeholders.sentence.trim()}\"")
    _ = succeed("apply 62041758")
    expect words_in("public") == placeholders.sentence
  })
}

test "a preview lists updates between its adds and its removals" with scenarios {
  with_center(() => {
    _ = succeed("record --work W2 --everyone --lifter Tom")
    _ = apply_preview()
    _ = succeed("record --work W1 --audience public --lifter Tom")
    _ = succeed("lift 1 --by Tom")
    give_notice(2, "River.")
    expect words_in("public") == placeholders.sentence
    expect without_code(succeed("preview")).ends_with("""
      add       public/web/WITHHELD.txt
      update    public/WITHHELD.txt
      remove    members/WITHHELD.txt
      To do this, run: apply
      """)
    expect apply_preview() == "Withdrew 2 files, and returned 1.\n"
    expect words_in("public") == with_notices(["River."])
  })
}

test "a placeholder follows its notices, lifts and withheld names, and keeps its mode"
    with scenarios {
  with_center(() => {
    store_poster_with_notices()
    set_group_and_mode("public/WITHHELD.txt", elders, 0o440)
    withhold_zed()
    expect_update_to(["Ask *** ***.", "Ring us."])
    give_notice(2, "Write to us.")
    lift_requests(3, 3)
    expect_update_to(["Ask Zed Ray.", "Write to us."])
    lift_requests(1, 1)
    expect_update_to(["Write to us."])
    _ = succeed("notice 2 ''")
    expect_update_to([])
    expect group_and_mode("public/WITHHELD.txt") == (elders, 0o440)
  })
}

test "whatever fails during an update, the placeholder is whole, and still one" with scenarios {
  set_time_limit(120s)
  with_center(() => {
    before = files_in("shared")
    store_poster_with_notices()
    lift_requests(1, 1)
    apply_with_faults()
    words = words_in("public")
    expect words == with_notices(["Ask Zed Ray.", "Ring us."])
      or words == with_notices(["Ring us."])
    give_notice(2, "Write to us.")
    apply_whatever_is_left()
    power_loss()
    expect words_in("public") == with_notices(["Write to us."])
    lift_requests(2, 2)
    apply_whatever_is_left()
    expect files_in("shared") == before
  })
}

test "a code is refused once the words that it would add have changed" with scenarios {
  with_river_to_withdraw(() => {
    give_notice(1, "Ring us.")
    expect run_without_changes("apply 62041758").exit_code == 1
    code = previewed_code()
    _ = succeed("notice 1 '{each("Ring Us.", "")}'")
    expect run_without_changes("apply {code}").exit_code == 1
    give_notice(1, "Ring us. ")
    expect succeed("apply {code}") == "Withdrew 1 file, and returned 0.\n"
  })
}

test "a code is refused once the words of an update have changed, and only then" with scenarios {
  with_center(() => {
    store_poster_with_notices()
    record_unmatched("--portrait", "Nobody --everyone --lifter Tom")
    give_notice(2, "Write to us.")
    code = previewed_code()
    _ = succeed("notice 2 '{each("Ring us.", "Visit us.", "")}'")
    expect run_without_changes("apply {code}").exit_code == 1
    give_notice(2, "Write to us.")
    give_notice(3, "This request covers no file.")
    _ = succeed("apply {code}")
  })
}

// Two requests' notices, and the lines that are shown for them while Zed Ray is withheld.
table NoticePair | first: Str     | second: Str     | shown: Str {
  named          | "Ask Zed Ray." | "Thanks."       | "Ask *** ***.\nThanks."
  split          | "Ask for Zed." | "Mr Ray knows." | "Ask for ***.\nMr *** knows."
  both_named     | "Ask Zed Ray." | "Ask Ray Zed."  | "Ask *** ***."
  half_named     | "Ask for Zed." | "Thanks."       | "Ask for Zed.\nThanks."
}

test "a withheld name is masked in a placeholder, even across its lines" with scenarios {
  with_center(() => {
    pair = each(NoticePair.all)
    for _ in 0..2 { _ = succeed("record --work P1 --everyone --lifter Tom") }
    record_unmatched("--name", "'Zed Ray' --audience members --lifter Tom")
    give_notice(1, pair.first)
    give_notice(2, pair.second)
    _ = apply_preview()
    expect words_in("public") == with_notices([pair.shown])
  })
}

test "two words of a withheld name are masked in a notice, and so is an initial with the last"
    with scenarios {
  with_center(() => {
    typed = ["For Mary Napa, ring the office.", "Ring Joe Napa.", "For M. Napa."]
    for index, notice in typed {
      _ = succeed("record --work P1 --everyone --lifter Tom")
      give_notice(index + 1, notice)
    }

    _ = apply_preview()
    record_unmatched("--name", "'Mary Kame Napa' --audience members --lifter Tom")
    masked = ["For *** ***, ring the office.", "Ring Joe Napa.", "For ***. ***."]
    expect listed_notices() == masked.map(notice => copy notice)
    expect_update_to(masked)
  })
}

table NoticeWord | text: Str {
  first          | "Mary"
  middle         | "KAME"
  last           | "napa"
  initial        | "M"
  other_initial  | "K"
  title          | "Ms"
  other          | "Joe"
  number         | "12"
}

table Spacing | text: Str {
  space       | " "
  stop        | ". "
  comma       | ", "
  hyphen      | "-"
}

// Whether this word is one of two words of Mary Kame Napa, or is her first initial or her last word
// with the other beside it.
fn gives_name_away(words: [NoticeWord], at: Size) -> Bool {
  name: List<NoticeWord> = [:first, :middle, :last]
  if name.has(words[at]) and name.count(word => words.has(word)) >= 2 { return true }
  beside = [words.get(at - 1), words.get(at + 1)]
  (words[at] is :initial and beside.any(word => word is some(:last)))
    or (words[at] is :last and beside.any(word => word is some(:initial)))
}

test "just the words that give a withheld name away are masked, wherever a notice is shown" (
  words: [NoticeWord; 5],
  spacings: [Spacing; 5],
  is_withheld_later: Bool,
) with scenarios {
  var typed = "For", masked = "For"
  for at, word in words {
    typed.add("{spacings[at].text}{word.text}")
    masked.add("{spacings[at].text}{if gives_name_away(words, at) { "***" } else { word.text }}")
  }

  with_center(() => {
    _ = succeed("record --work P1 --everyone --lifter Tom")
    give_notice(1, typed)
    if is_withheld_later { _ = apply_preview() }
    record_unmatched("--name", "'Mary Kame Napa' --audience members --lifter Tom")
    apply_whatever_is_left()
    expect words_in("public") == with_notices([masked]) and listed_notices() == [masked]
  })
}
