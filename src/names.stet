// Finds a person's name in a text, however it's written there, and masks it.
import unicode

pub type Name = Text where has_letter(it), "has to have a letter in it"

// A mask has no letters, so it can't itself spell a name.
const mask = "***"

pub fn has_letter(text: Str) -> Bool { not Letters.of(text).folded.is_empty() }

// The bytes from `start` up to `end`.
data Span { start: Size, end: Size }

// A word's place among the folded letters, and in the text that they came from.
data Word { folded: Span, source: Span }

// A text's letters, without case or accents, and where its words are. A word ends at anything that
// isn't a letter, and where the case shows that another begins, as in MaryNapa or IMGMary.
type Letters { folded: Text, words: List<Word> }

// Accents and invisible characters neither count as letters nor end a word.
fn is_silent(c: Char) -> Bool {
  unicode.category(c) is :nonspacing_mark or unicode.is_default_ignorable(c)
}

// Some apostrophes are classed as modifier letters.
fn is_letter(c: Char) -> Bool { unicode.is_letter(c) and c is not '\u{2b9}'..='\u{2bf}' }

fn add_folded(edit folded: Text, c: Char) {
  if Int(c) < 128 { return folded.push_char(c.lower_ascii()) }
  for part in unicode.fold_full(unicode.nfkd("{c}")).chars {
    if is_letter(part) { folded.push_char(part) }
  }
}

fn begins_word(previous: Char, c: Char, next: Char?) -> Bool {
  if not is_letter(previous) { return true }
  unicode.is_upper(c)
    and (unicode.is_lower(previous) or (next is some(following) and unicode.is_lower(following)))
}

fn Letters.of(text: Str) -> Letters {
  var folded = "", words = List<Word>(), previous: Char = ' '
  chars = unicode.char_indices(text).filter(((_, c)) => not is_silent(c))
  for index, (at, c) in chars {
    if is_letter(c) {
      next = chars.get(index + 1)
      if begins_word(previous, c, next.map(((_, following)) => following)) {
        words.push(Word {
          folded: Span { start: folded.size, end: folded.size },
          source: Span { start: at, end: at },
        })
      }

      add_folded(edit folded, c)
      edit word = words[words.size - 1]
      word.folded.end = folded.size
      word.source.end = next.map(((next_at, _)) => next_at) else text.size
    }

    previous = c
  }

  Letters { folded, words }
}

// Where neighboring words spell `part`, as "O'Brien" and "OBRIEN" both spell "obrien". An s
// may follow, since file names drop the apostrophe of a possessive.
fn Letters.spellings(self, part: Str) -> List<Span> {
  var found = List<Span>()
  for index, first in @words {
    if not @folded.bytes[first.folded.start..].starts_with(part) { continue }
    end = first.folded.start + part.size
    if @words[index..].first_where(word => word.folded.end >= end) is some(last)
        and @folded[end..last.folded.end] is "" | "s" {
      found.push(Span { start: first.source.start, end: last.source.end })
    }
  }

  found
}

// A name's folded parts. If it has several, `run_together` has them joined as they're given, and
// with the last one first.
type Pattern { parts: List<Text>, run_together: List<Text> }

fn Pattern.of(name: Str) -> Pattern {
  parts = unicode
    .split_where(name, c => c.is_space() or c == ',')
    .map(part => Letters.of(part).folded)
    .filter(part => not part.is_empty())
  if parts.size < 2 { return Pattern { parts, run_together: [] } }
  last = parts.size - 1
  Pattern { parts, run_together: [parts.join(""), parts[last] + parts[..last].join("")] }
}

// A text mentions a name if it has all of its parts as words, in any order, or has them run
// together inside a word.
fn Pattern.find(self, text: Letters) -> List<Span> {
  if not @parts.all(part => text.folded.contains(part)) { return [] }
  spellings = @parts.map(part => text.spellings(part))
  var found = List<Span>()
  if spellings.all(spans => not spans.is_empty()) {
    found = spellings.flat_map(spans => copy spans)
  }

  for word in text.words {
    letters = text.folded.bytes[word.folded.start..word.folded.end]
    if @run_together.any(joined => letters.contains(joined)) { found.push(word.source) }
  }

  found
}

// A text that's ready to be searched for many names.
pub type Searchable { letters: Letters }

pub fn Searchable.new(text: Str) -> Searchable { Searchable { letters: Letters.of(text) } }

// Some names to look for.
pub type Names { patterns: List<Pattern> }

pub fn Names.of(names: [Name]) -> Names {
  claim result.patterns.size == names.size
  claim every index, name in names { result.patterns[index] == Pattern.of(name) }

  Names { patterns: names.map(name => Pattern.of(name)) }
}

pub fn Names.are_in(self, text: Searchable) -> Bool {
  @patterns.any(pattern => not pattern.find(text.letters).is_empty())
}

pub fn Names.appear_in(self, text: Str) -> Bool { @are_in(Searchable.new(text)) }

// Returns the text with a mask in place of each word of a name that it mentions.
pub fn Names.mask(self, text: Str) -> Text {
  claim not @appear_in(result)
  claim if not @appear_in(text) { result == text }

  // Masking one name can bring the pieces of another together. Each round removes some letters.
  var masked: Text = text
  while @appear_in(masked) {
    letters = Letters.of(masked)
    masked = with_masks(masked, @patterns.flat_map(pattern => pattern.find(letters)))
  }

  masked
}

fn with_masks(text: Str, spans: [Span]) -> Text {
  var masked = "", done: Size = 0
  for span in spans.sorted_by(each_span => each_span.start) {
    if span.start >= done { masked.add("{text[done..span.start]}{mask}") }
    done = max(done, span.end)
  }

  masked + text[done..]
}
