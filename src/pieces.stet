// Searches a text of any length for hints. A Searchable takes some 30 times its text's memory, and
// an SVG may have a whole picture on one line, so a long text is searched in pieces.
import ./hints { Hints }
import ./letters { Break, Letters }
import ./names { Searchable }
import ./patterns { Pattern }

// Says whether each of `sought` appears in the text.
pub fn each_appears_in(sought: [Hints], text: Str, piece_bytes: Size = 65_536) -> List<Bool> {
  if text.size <= piece_bytes {
    whole = Searchable(text)
    return sought.map(hints => hints.are_in(whole))
  }

  var unseen = sought.map(hints => hints.patterns.map(pattern => part_indexes(pattern)))
  longest = sought
    .flat_map(hints => hints.patterns.map(pattern => pattern.parts.sum(part => part.folded.size)))
    .max()
  each_piece(text, piece_bytes, overlap: (longest else 0) + "s".size, piece => {
    for index, hints in sought {
      for at, pattern in hints.patterns { cross_off(pattern, edit unseen[index][at], piece) }
    }
  })

  unseen.map(patterns => patterns.any(parts => parts.is_empty()))
}

fn part_indexes(pattern: Pattern) -> List<Size> {
  List.filled_by(pattern.parts.size, index => index)
}

// Removes the indexes of the parts that the piece has.
fn cross_off(pattern: Pattern, edit unseen: List<Size>, piece: Letters) {
  if not unseen.any(index => piece.folded.contains(pattern.parts[index].folded)) { return }
  for spelling in pattern.all_spellings(piece) {
    unseen.retain(index => not spelling.parts.has(index))
  }

  if pattern.run_together.any(joined => piece.folded.contains(joined))
      and not pattern.find_run_together(piece).is_empty() {
    unseen.clear()
  }
}

// A gap between two words may be any length. So when words are carried into the next piece, each
// gap is cut down to a text that's read as the same kind of break.
table stand_in(gap: Break) -> Str {
  :nothing    => ""
  :apostrophe => "'"
  :other      => " "
  :word       => "0"
}

const between_words = ascii_set_where(c => not c.is_letter())

// No word is cut, and each piece begins with at least `overlap` letters from before it.
fn each_piece(text: Str, piece_bytes: Size, overlap: Int, visit: fn(Letters)) {
  var carried = "", start: Size = 0
  while start < text.size {
    earliest = min(start + max(piece_bytes, carried.size) + 1, text.size)
    end = text.bytes[earliest..].find_in(between_words).map(at => earliest + at) else text.size
    piece = carried + text[start..end]
    letters = Letters.of(piece)
    visit(letters)
    carried = letters.runs()
      .filter(run => run[run.size - 1].folded.end >= letters.folded.size - overlap)
      .flat_map(
        run => run.map(
          word => piece[word.source.start..word.source.end] + stand_in(word.break_after)
        )
      )
      .join("")
    start = end
  }
}
