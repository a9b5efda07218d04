// What's masked in a notice: a withheld name, any two of its words, or its first initial next to
// its last word. That's narrower than a hint, since staff can clear a false alarm, but a mask
// spoils a family's words.
import ./letters { Letters, Span }
import ./masks { Maskable }
import ./names { Name }
import ./patterns { Forms, Part, Pattern }

pub type Giveaways { patterns: List<Pattern>, signatures: List<Signature> }

pub fn Giveaways.of(withheld: [Name]) -> Giveaways {
  var giveaways = Giveaways { patterns: [], signatures: [] }
  for name in withheld {
    forms = Forms.of(name)
    giveaways.patterns.push(forms.whole)
    for pair in forms.pairs { giveaways.patterns.push(narrowed(pair)) }
    for pair in forms.initialed { giveaways.signatures.push(Signature { pair }) }
  }

  giveaways
}

// Among other letters, Ann O'Neil's first two words would be found in "cannot".
fn narrowed(pair: Pattern) -> Pattern {
  has_lone_letter = pair.parts.any(part => part.folded.char_count() == 1)
  if has_lone_letter { Pattern { ..pair, run_together: [] } } else { pair }
}

pub Giveaways is Maskable {
  fn appear_in(self, text: Str) -> Bool {
    letters = Letters.of(text)
    @patterns.any(pattern => pattern.is_in(letters))
      or @signatures.any(signature => not signature.find(letters).is_empty())
  }

  fn spans_in(self, text: Letters) -> List<Span> {
    @patterns.flat_map(pattern => pattern.find(text))
      + @signatures.flat_map(signature => signature.find(text))
  }
}

// An initial and a last word, which count only where one directly follows the other.
data Signature { pair: Pattern }

// Whether this word is the initial by itself. The end of "I'm" or "Napa's" is no initial.
fn is_initial(text: Letters, at: Int, initial: Part) -> Bool {
  word = text.words.get(at) else return false
  text.folded[word.folded.start..word.folded.end] == initial.folded
    and (at == 0 or text.words[at - 1].break_after is not :apostrophe)
}

fn Signature.find(self, text: Letters) -> List<Span> {
  if not @pair.could_be_in(text) { return [] }
  initial = @pair.parts[0]
  var found = List<Span>()
  for at in 0..text.words.size {
    // They may be one word, as in an e-mail address. But an s at its end makes a possessive.
    joined = @pair.spellings(text, at, 0)
      + if initial.folded == "s" { [] } else { @pair.spellings(text, at, 1) }
    for both in joined {
      if both.parts.size == 2 { found.push(both.source) }
    }

    for last in @pair.spellings(text, at, 1) {
      if is_initial(text, at - 1, initial) and text.words[at - 1].break_after is not :word {
        found.extend([text.words[at - 1].source, last.source])
      }

      end = last.last_word
      if is_initial(text, end + 1, initial) and text.words[end].break_after is not :word {
        found.extend([last.source, text.words[end + 1].source])
      }
    }
  }

  found
}
