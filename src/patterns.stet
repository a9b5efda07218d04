// Finds the words of one name among a text's letters.
import unicode
import ./letters { Letters, Span, Word, has_letter, is_letter, is_silent }

// Ordinary words often spell one this short, as "in a" spells Ina.
const max_short_letters = 4

// One word of a name. `breaks` has the places in `folded` where the recorded name is divided.
pub data Part { folded: Text, is_short: Bool, breaks: List<Int> }

// The part that's made of these words of the name.
fn Part.of(name: Str, letters: Letters, words: [Word]) -> Part {
  first = words[0]
  last = words[words.size - 1]
  typed = name[first.source.start..last.source.end].char_list()
  Part {
    folded: letters.folded[first.folded.start..last.folded.end],
    is_short: typed.count(c => is_letter(c) and not is_silent(c)) <= max_short_letters,
    breaks: words[1..].map(word => word.folded.start - first.folded.start),
  }
}

// Whether the part, where it begins at `start` in a text, can be read on past the end of this word.
fn Part.reads_past(self, word: Word, start: Size) -> Bool {
  at = word.folded.end - start
  not @is_short or at <= 0 or word.break_after is :nothing | :apostrophe or @breaks.has(at)
}

// A name's parts, which are taken as a ring, since a surname may come first or last. If it has
// several, `run_together` has them all joined, starting from each in turn.
pub data Pattern { parts: List<Part>, run_together: List<Text> }

pub fn Pattern.of(name: Str) -> Pattern {
  letters = Letters.of(name)
  spaced = unicode.split_where(name, c => c.is_space() or c == ',').filter(part => has_letter(part))
  if spaced.size < 2 {
    return Pattern { parts: [Part.of(name, letters, letters.words)], run_together: [] }
  }

  folded = letters.folded
  words = letters.words.filter(word => word.folded.start < word.folded.end)
  Pattern {
    parts: words.map(word => Part.of(name, letters, [word])),
    run_together: words.map(word => "{folded[word.folded.start..]}{folded[..word.folded.start]}"),
  }
}

// Where some of a name's parts are in a text, their indexes, and that of the word that they end in.
pub data Spelling { source: Span, parts: List<Size>, last_word: Size }

// Reads the parts in turn from `first_part`, until one ends where a word does. So "O'Brien" and
// "OBRIEN" both spell "obrien", and "maryanne" spells "mary" and "anne". An s may follow, since
// file names drop the apostrophe of a possessive.
pub fn Pattern.spellings(
  self,
  text: Letters,
  first_word: Size,
  first_part: Size,
) -> List<Spelling> {
  words = text.words[first_word..]
  var found = List<Spelling>(), parts = List<Size>(), end = words[0].folded.start
  for step in 0..@parts.size {
    index = (first_part + step) % @parts.size
    part = @parts[index]
    start = end
    if not text.folded[start..].starts_with(part.folded) { break }
    end += part.folded.size
    at = words.find_where(word => word.folded.end >= end) else panic("each letter is in a word")
    if not words[..at].all(word => part.reads_past(word, start)) { break }
    parts.push(index)
    last = words[at]
    rest = text.folded[end..last.folded.end]
    if rest is "" | "s" {
      source = Span { start: words[0].source.start, end: last.source.end }
      found.push(Spelling { source, parts, last_word: first_word + at })
    }

    if rest == "" { break }
  }

  found
}

pub fn Pattern.all_spellings(self, text: Letters) -> List<Spelling> {
  var found = List<Spelling>()
  for word in 0..text.words.size {
    for part in 0..@parts.size { found.append(@spellings(text, word, part)) }
  }

  found
}

// Finds the name if whole words spell all of its parts, in any order.
fn Pattern.find_as_words(self, text: Letters) -> List<Span> {
  found = @all_spellings(text)
  spelled = Set.of(found.flat_map(spelling => copy spelling.parts))
  if spelled.size == @parts.size { found.map(spelling => spelling.source) } else { [] }
}

// Finds the name with nothing between its parts, whatever letters are around it.
pub fn Pattern.find_run_together(self, text: Letters) -> List<Span> {
  var found = List<Span>()
  for run in text.runs() {
    run_end = run[run.size - 1].folded.end
    for start in run[0].folded.start..run_end {
      letters = text.folded.bytes[start..run_end]
      joined = @run_together.first_where(each_way => letters.starts_with(each_way)) else continue
      end = start + joined.size
      for word in run {
        if word.folded.start < end and start < word.folded.end { found.push(word.source) }
      }
    }
  }

  found
}

// A quick test that rules out most texts.
pub fn Pattern.could_be_in(self, text: Letters) -> Bool {
  @parts.all(part => text.folded.contains(part.folded))
}

pub fn Pattern.find(self, text: Letters) -> List<Span> {
  if @could_be_in(text) { @find_as_words(text) + @find_run_together(text) } else { [] }
}

pub fn Pattern.is_in(self, text: Letters) -> Bool { not @find(text).is_empty() }

// A name, and the shorter forms by which a reader might still know it.
pub data Forms { whole: Pattern, pairs: List<Pattern>, initialed: List<Pattern> }

pub fn Forms.of(name: Str) -> Forms {
  whole = Pattern.of(name)
  pairs = whole.pairs().filter(pair => pair != whole)
  Forms { pairs, initialed: initialed(name, whole.parts), whole }
}

fn Pattern.of_two(first: Part, second: Part) -> Pattern {
  Pattern {
    parts: [first, second],
    run_together: [first.folded + second.folded, second.folded + first.folded],
  }
}

// Any two of a name's words.
fn Pattern.pairs(self) -> List<Pattern> {
  var pairs = List<Pattern>()
  for index, word in @parts {
    for later in @parts[index + 1..] { pairs.push_unique(Pattern.of_two(word, later)) }
  }

  pairs
}

// A name's first initial with its last word. Ŋalya is also spelled Ngalya, so hers may be Ŋ or N.
fn initialed(name: Str, words: [Part]) -> List<Pattern> {
  if words.size < 2 { return [] }
  var pairs = List<Pattern>()
  for spelling in [name, words[0].folded] {
    letter =
      spelling.char_list().first_where(c => has_letter("{c}")) else panic("a name has a letter")
    pairs.push_unique(Pattern.of_two(Pattern.of("{letter}").parts[0], words[words.size - 1]))
  }

  pairs
}
