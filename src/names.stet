// Finds a person's name in a text, however it's written there, and masks it.
import unicode
import ./letters { Break, Letters, Span, Word, has_letter, is_letter, is_silent, mask }

pub type Name = Text where has_letter(it), "has to have a letter in it"

// Ordinary words often spell one this short, as "in a" spells Ina.
const max_short_letters = 4

// One word of a name. `breaks` has the places in `folded` where the recorded name is divided.
data Part { folded: Text, is_short: Bool, breaks: List<Int> }

// The part that's made of these words of the name.
fn Part.of(name: Str, letters: Letters, words: [Word]) -> Part {
  first = words[0]
  last = words[words.size - 1]
  typed = name[first.source.start..last.source.end].char_list()
  Part {
    folded: letters.folded[first.folded.start..last.folded.end],
    is_short: typed.count(c => is_letter(c) and not is_silent(c)) <= max_short_letters,
    breaks: words[1..].map(word => word.folded.start - first.folded.start),
  }
}

// Whether the part, where it begins at `start` in a text, can be read on past the end of this word.
fn Part.reads_past(self, word: Word, start: Size) -> Bool {
  at = word.folded.end - start
  not @is_short or at <= 0 or word.break_after is :nothing | :apostrophe or @breaks.has(at)
}

// A name's parts, which are taken as a ring, since a surname may come first or last. If it has
// several, `run_together` has them all joined, starting from each in turn.
type Pattern {
  parts: List<Part>,
  run_together: List<Text>,
  is_signature: Bool = false,  // the parts are an initial and a last word, side by side
}

fn Pattern.of(name: Str) -> Pattern {
  letters = Letters.of(name)
  spaced = unicode.split_where(name, c => c.is_space() or c == ',').filter(part => has_letter(part))
  if spaced.size < 2 {
    return Pattern { parts: [Part.of(name, letters, letters.words)], run_together: [] }
  }

  folded = letters.folded
  words = letters.words.filter(word => word.folded.start < word.folded.end)
  Pattern {
    parts: words.map(word => Part.of(name, letters, [word])),
    run_together: words.map(word => "{folded[word.folded.start..]}{folded[..word.folded.start]}"),
  }
}

fn Pattern.of_two(first: Part, second: Part) -> Pattern {
  Pattern {
    parts: [first, second],
    run_together: [first.folded + second.folded, second.folded + first.folded],
  }
}

// Any two of a name's words.
fn Pattern.pairs(self) -> List<Pattern> {
  var pairs = List<Pattern>()
  for index, word in @parts {
    for later in @parts[index + 1..] { pairs.push(Pattern.of_two(word, later)) }
  }

  pairs
}

// A name's first initial with its last word. Ŋalya is also spelled Ngalya, so hers may be Ŋ or N.
fn initialed(name: Name) -> List<Pattern> {
  words = Pattern.of(name).parts
  if words.size < 2 { return [] }
  [name, words[0].folded].map(spelling => {
    letter =
      spelling.char_list().first_where(c => has_letter("{c}")) else panic("a name has a letter")
    Pattern.of_two(Pattern.of("{letter}").parts[0], words[words.size - 1])
  })
}

// The name itself, any two of its words, and its first initial with its last word.
fn hints_at(name: Name) -> List<Pattern> {
  whole = Pattern.of(name)
  var hints: List<Pattern> = [whole]
  for hint in whole.pairs() + initialed(name) { hints.push_unique(hint) }
  hints
}

// These are narrower than hints. Staff can clear a false alarm, but a mask spoils a family's words.
fn giveaways_of(name: Name) -> List<Pattern> {
  whole = Pattern.of(name)
  var giveaways: List<Pattern> = [whole]
  for pair in whole.pairs() {
    // Among other letters, Ann O'Neil's first two words would be found in "cannot".
    has_lone_letter = pair.parts.any(part => part.folded.char_count() == 1)
    giveaways.push_unique(if has_lone_letter { Pattern { ..pair, run_together: [] } } else { pair })
  }

  for pair in initialed(name) {
    giveaways.push_unique(Pattern { ..pair, is_signature: true })
  }

  giveaways
}

// Where some of a name's parts are in a text, their indexes, and that of the word that they end in.
data Spelling { source: Span, parts: List<Size>, last_word: Size }

// Reads the parts in turn from `first_part`, until one ends where a word does. So "O'Brien" and
// "OBRIEN" both spell "obrien", and "maryanne" spells "mary" and "anne". An s may follow, since
// file names drop the apostrophe of a possessive.
fn Pattern.spellings(self, text: Letters, first_word: Size, first_part: Size) -> List<Spelling> {
  words = text.words[first_word..]
  var found = List<Spelling>(), parts = List<Size>(), end = words[0].folded.start
  for step in 0..@parts.size {
    index = (first_part + step) % @parts.size
    part = @parts[index]
    start = end
    if not text.folded[start..].starts_with(part.folded) { break }
    end += part.folded.size
    at = words.find_where(word => word.folded.end >= end) else panic("each letter is in a word")
    if not words[..at].all(word => part.reads_past(word, start)) { break }
    parts.push(index)
    last = words[at]
    rest = text.folded[end..last.folded.end]
    if rest is "" | "s" {
      source = Span { start: words[0].source.start, end: last.source.end }
      found.push(Spelling { source, parts, last_word: first_word + at })
    }

    if rest == "" { break }
  }

  found
}

fn Pattern.all_spellings(self, text: Letters) -> List<Spelling> {
  var found = List<Spelling>()
  for word in 0..text.words.size {
    for part in 0..@parts.size { found.append(@spellings(text, word, part)) }
  }

  found
}

// Finds the name if whole words spell all of its parts, in any order.
fn Pattern.find_as_words(self, text: Letters) -> List<Span> {
  found = @all_spellings(text)
  spelled = Set.of(found.flat_map(spelling => copy spelling.parts))
  if spelled.size == @parts.size { found.map(spelling => spelling.source) } else { [] }
}

// Finds the name with nothing between its parts, whatever letters are around it.
fn Pattern.find_run_together(self, text: Letters) -> List<Span> {
  var found = List<Span>()
  for run in text.runs() {
    run_end = run[run.size - 1].folded.end
    for start in run[0].folded.start..run_end {
      letters = text.folded.bytes[start..run_end]
      joined = @run_together.first_where(each_way => letters.starts_with(each_way)) else continue
      end = start + joined.size
      for word in run {
        if word.folded.start < end and start < word.folded.end { found.push(word.source) }
      }
    }
  }

  found
}

// Whether this word is the initial by itself. The end of "I'm" or "Napa's" is no initial.
fn is_initial(text: Letters, at: Int, initial: Part) -> Bool {
  word = text.words.get(at) else return false
  text.folded[word.folded.start..word.folded.end] == initial.folded
    and (at == 0 or text.words[at - 1].break_after is not :apostrophe)
}

// Finds the initial and the last word where one directly follows the other.
fn Pattern.find_signature(self, text: Letters) -> List<Span> {
  initial = @parts[0]
  var found = List<Span>()
  for at in 0..text.words.size {
    // They may be one word, as in an e-mail address. But an s at its end makes a possessive.
    joined = @spellings(text, at, 0)
      + if initial.folded == "s" { [] } else { @spellings(text, at, 1) }
    for both in joined {
      if both.parts.size == 2 { found.push(both.source) }
    }

    for last in @spellings(text, at, 1) {
      if is_initial(text, at - 1, initial) and text.words[at - 1].break_after is not :word {
        found.extend([text.words[at - 1].source, last.source])
      }

      end = last.last_word
      if is_initial(text, end + 1, initial) and text.words[end].break_after is not :word {
        found.extend([last.source, text.words[end + 1].source])
      }
    }
  }

  found
}

fn Pattern.find(self, text: Letters) -> List<Span> {
  if not @parts.all(part => text.folded.contains(part.folded)) { return [] }
  if @is_signature { return @find_signature(text) }
  @find_as_words(text) + @find_run_together(text)
}

// A text that's ready to be searched for many names.
pub type Searchable { letters: Letters }

pub fn Searchable.new(text: Str) -> Searchable { Searchable { letters: Letters.of(text) } }

// Some names to look for.
pub type Names { patterns: List<Pattern> }

pub fn Names.of(names: [Name]) -> Names {
  claim result.patterns.size == names.size
  claim every index, name in names { result.patterns[index] == Pattern.of(name) }

  Names { patterns: names.map(name => Pattern.of(name)) }
}

// These are in any text that hints at one of the people.
pub fn Names.hinting_at(people: [Name]) -> Names {
  Names { patterns: people.flat_map(person => hints_at(person)) }
}

// What's masked in a notice: any two words of a name, or its first initial next to its last word.
pub fn Names.giving_away(names: [Name]) -> Names {
  Names { patterns: names.flat_map(name => giveaways_of(name)) }
}

pub fn Names.are_in(self, text: Searchable) -> Bool {
  @patterns.any(pattern => not pattern.find(text.letters).is_empty())
}

pub fn Names.appear_in(self, text: Str) -> Bool { @are_in(Searchable.new(text)) }

// Returns the text with a mask in place of each word of a name that it mentions.
pub fn Names.mask(self, text: Str) -> Text {
  claim not @appear_in(result)
  claim if not @appear_in(text) { result == text }

  // Masking one name can bring the pieces of another together. Each round removes some letters.
  var masked: Text = text
  while @appear_in(masked) {
    letters = Letters.of(masked)
    masked = with_masks(masked, @patterns.flat_map(pattern => pattern.find(letters)))
  }

  masked
}

fn with_masks(text: Str, spans: [Span]) -> Text {
  var masked = "", done: Size = 0
  for span in spans.sorted_by(each_span => each_span.start) {
    if span.start >= done { masked.add("{text[done..span.start]}{mask}") }
    done = max(done, span.end)
  }

  masked + text[done..]
}

// Says whether each of `sought` appears in the text. A Searchable takes some 30 times its text's
// memory, and an SVG may have a whole picture on one line, so a long text is searched in pieces.
// A piece doesn't tell which words were side by side, so this isn't for `Names.giving_away`.
pub fn each_appears_in(sought: [Names], text: Str, piece_bytes: Size = 65_536) -> List<Bool> {
  if text.size <= piece_bytes {
    whole = Searchable(text)
    return sought.map(names => names.are_in(whole))
  }

  var unseen = sought.map(names => names.patterns.map(pattern => pattern.part_indexes()))
  longest = sought
    .flat_map(names => names.patterns.map(pattern => pattern.parts.sum(part => part.folded.size)))
    .max()
  each_piece(text, piece_bytes, overlap: (longest else 0) + "s".size, piece => {
    for index, names in sought {
      for at, pattern in names.patterns { pattern.cross_off(edit unseen[index][at], piece) }
    }
  })

  unseen.map(patterns => patterns.any(parts => parts.is_empty()))
}

fn Pattern.part_indexes(self) -> List<Size> { List.filled_by(@parts.size, index => index) }

// Removes the indexes of the parts that the piece has.
fn Pattern.cross_off(self, edit unseen: List<Size>, piece: Letters) {
  if not unseen.any(index => piece.folded.contains(@parts[index].folded)) { return }
  for spelling in @all_spellings(piece) { unseen.retain(index => not spelling.parts.has(index)) }
  if @run_together.any(joined => piece.folded.contains(joined))
      and not @find_run_together(piece).is_empty() {
    unseen.clear()
  }
}

// A gap between two words may be any length. So when words are carried into the next piece, each
// gap is cut down to a text that's read as the same kind of break.
table stand_in(gap: Break) -> Str {
  :nothing    => ""
  :apostrophe => "'"
  :other      => " "
  :word       => "0"
}

const between_words = ascii_set_where(c => not c.is_letter())

// No word is cut, and each piece begins with at least `overlap` letters from before it.
fn each_piece(text: Str, piece_bytes: Size, overlap: Int, visit: fn(Letters)) {
  var carried = "", start: Size = 0
  while start < text.size {
    earliest = min(start + max(piece_bytes, carried.size) + 1, text.size)
    end = text.bytes[earliest..].find_in(between_words).map(at => earliest + at) else text.size
    piece = carried + text[start..end]
    letters = Letters.of(piece)
    visit(letters)
    carried = letters.runs()
      .filter(run => run[run.size - 1].folded.end >= letters.folded.size - overlap)
      .flat_map(
        run => run.map(
          word => piece[word.source.start..word.source.end] + stand_in(word.break_after)
        )
      )
      .join("")
    start = end
  }
}
