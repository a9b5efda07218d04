// Splits a text into words, and folds away the case and accents of their letters.
import text_search
import unicode

// A mask has no letters, so it can't itself spell a name.
pub const mask = "***"

pub fn has_letter(text: Str) -> Bool { not Letters.of(text).folded.is_empty() }

// The bytes from `start` up to `end`.
pub data Span { start: Size, end: Size }

// What parts a word from the next. Where there's more than one kind, the last of these counts.
pub type Break =
  | nothing
  | apostrophe
  | other
  | word  // a number or a mask, which a reader takes for a word

// `rest` is the text from this character on.
fn break_of(c: Char, rest: Str) -> Break {
  if c is '\'' | '`' | '´' | '‘' | '’' | '′' | '＇' | '\u{2b9}'..='\u{2bf}' { return :apostrophe }
  if unicode.is_digit(c) or rest.starts_with(mask) { :word } else { :other }
}

// A word's place among the folded letters, and in the text that they came from.
pub data Word { folded: Span, source: Span, break_after: Break = :nothing }

// A text's letters, without case or accents, and where its words are. A word ends at anything that
// isn't a letter, and where the case shows that another begins, as in MaryNapa or IMGMary.
pub type Letters { pub readonly folded: Text, pub readonly words: List<Word> }

// Accents and invisible characters neither count as letters nor end a word.
pub fn is_silent(c: Char) -> Bool {
  unicode.category(c) is :nonspacing_mark or unicode.is_default_ignorable(c)
}

// Some apostrophes are classed as modifier letters.
pub fn is_letter(c: Char) -> Bool { unicode.is_letter(c) and c is not '\u{2b9}'..='\u{2bf}' }

// A letter as it's typed on a plain keyboard. text_search would make an n of Yolŋu's ŋ.
fn plain_spelling(letter: Char) -> Text {
  claim not result.is_empty()  // Otherwise a name in a saved register could stop being one.

  if letter == 'ŋ' { return "ng" }
  if letter == 'þ' { return "th" }
  plain = text_search.fold("{letter}")
  if plain.is_empty() { "{letter}" } else { plain }
}

fn add_folded(edit folded: Text, c: Char) {
  if Int(c) < 128 { return folded.push_char(c.lower_ascii()) }
  for part in unicode.fold_full(unicode.nfkd("{c}")).chars {
    if is_letter(part) { folded.add(plain_spelling(part)) }
  }
}

fn begins_word(previous: Char, c: Char, next: Char?) -> Bool {
  if not is_letter(previous) { return true }
  unicode.is_upper(c)
    and (unicode.is_lower(previous) or (next is some(following) and unicode.is_lower(following)))
}

pub fn Letters.of(text: Str) -> Letters {
  var folded = "", words = List<Word>(), previous: Char = ' '
  chars = unicode.char_indices(text).filter(((_, c)) => not is_silent(c))
  for index, (at, c) in chars {
    if is_letter(c) {
      next = chars.get(index + 1)
      if begins_word(previous, c, next.map(((_, following)) => following)) {
        words.push(Word {
          folded: Span { start: folded.size, end: folded.size },
          source: Span { start: at, end: at },
        })
      }

      add_folded(edit folded, c)
      edit word = words[words.size - 1]
      word.folded.end = folded.size
      word.source.end = next.map(((next_at, _)) => next_at) else text.size
    } else if not words.is_empty() {
      edit word = words[words.size - 1]
      kind = break_of(c, text[at..])
      if Int(kind) > Int(word.break_after) { word.break_after = kind }
    }

    previous = c
  }

  Letters { folded, words }
}

// Words that touch, so that only their case tells them apart.
pub fn Letters.runs(self) -> List<List<Word>> {
  var runs = List<List<Word>>()
  for index, word in @words {
    if index == 0 or @words[index - 1].break_after is not :nothing { runs.push([]) }
    runs[runs.size - 1].push(word)
  }

  runs
}
