// Finds a person's name in a text, however it's written there, and masks it.
import ./letters { Break, Letters, Span, has_letter }
import ./masks { Maskable }
import ./patterns { Forms, Pattern }

pub type Name = Text where has_letter(it), "has to have a letter in it"

fn hints_at(name: Name) -> List<Pattern> {
  forms = Forms.of(name)
  [forms.whole] + forms.pairs + forms.initialed
}

// A text that's ready to be searched for many names.
pub type Searchable { letters: Letters }

pub fn Searchable.new(text: Str) -> Searchable { Searchable { letters: Letters.of(text) } }

// Some names to look for.
pub type Names { patterns: List<Pattern> }

pub fn Names.of(names: [Name]) -> Names {
  claim result.patterns.size == names.size
  claim every index, name in names { result.patterns[index] == Pattern.of(name) }

  Names { patterns: names.map(name => Pattern.of(name)) }
}

// These are in any text that hints at one of the people.
pub fn Names.hinting_at(people: [Name]) -> Names {
  Names { patterns: people.flat_map(person => hints_at(person)) }
}

pub fn Names.are_in(self, text: Searchable) -> Bool {
  @patterns.any(pattern => pattern.is_in(text.letters))
}

pub Names is Maskable {
  fn appear_in(self, text: Str) -> Bool { @are_in(Searchable.new(text)) }

  fn spans_in(self, text: Letters) -> List<Span> {
    @patterns.flat_map(pattern => pattern.find(text))
  }
}

// Says whether each of `sought` appears in the text. A Searchable takes some 30 times its text's
// memory, and an SVG may have a whole picture on one line, so a long text is searched in pieces.
pub fn each_appears_in(sought: [Names], text: Str, piece_bytes: Size = 65_536) -> List<Bool> {
  if text.size <= piece_bytes {
    whole = Searchable(text)
    return sought.map(names => names.are_in(whole))
  }

  var unseen = sought.map(names => names.patterns.map(pattern => part_indexes(pattern)))
  longest = sought
    .flat_map(names => names.patterns.map(pattern => pattern.parts.sum(part => part.folded.size)))
    .max()
  each_piece(text, piece_bytes, overlap: (longest else 0) + "s".size, piece => {
    for index, names in sought {
      for at, pattern in names.patterns { cross_off(pattern, edit unseen[index][at], piece) }
    }
  })

  unseen.map(patterns => patterns.any(parts => parts.is_empty()))
}

fn part_indexes(pattern: Pattern) -> List<Size> {
  List.filled_by(pattern.parts.size, index => index)
}

// Removes the indexes of the parts that the piece has.
fn cross_off(pattern: Pattern, edit unseen: List<Size>, piece: Letters) {
  if not unseen.any(index => piece.folded.contains(pattern.parts[index].folded)) { return }
  for spelling in pattern.all_spellings(piece) {
    unseen.retain(index => not spelling.parts.has(index))
  }

  if pattern.run_together.any(joined => piece.folded.contains(joined))
      and not pattern.find_run_together(piece).is_empty() {
    unseen.clear()
  }
}

// A gap between two words may be any length. So when words are carried into the next piece, each
// gap is cut down to a text that's read as the same kind of break.
table stand_in(gap: Break) -> Str {
  :nothing    => ""
  :apostrophe => "'"
  :other      => " "
  :word       => "0"
}

const between_words = ascii_set_where(c => not c.is_letter())

// No word is cut, and each piece begins with at least `overlap` letters from before it.
fn each_piece(text: Str, piece_bytes: Size, overlap: Int, visit: fn(Letters)) {
  var carried = "", start: Size = 0
  while start < text.size {
    earliest = min(start + max(piece_bytes, carried.size) + 1, text.size)
    end = text.bytes[earliest..].find_in(between_words).map(at => earliest + at) else text.size
    piece = carried + text[start..end]
    letters = Letters.of(piece)
    visit(letters)
    carried = letters.runs()
      .filter(run => run[run.size - 1].folded.end >= letters.folded.size - overlap)
      .flat_map(
        run => run.map(
          word => piece[word.source.start..word.source.end] + stand_in(word.break_after)
        )
      )
      .join("")
    start = end
  }
}
