// Finds the texts that mention a whole name, however it's written there. For parts of a name, see
// hints.stet and giveaways.stet.
import ./letters { Letters, Span, has_letter }
import ./masks { Maskable }
import ./patterns { Pattern }

pub type Name = Text where has_letter(it), "has to have a letter in it"

// A text that's ready to be searched for many names.
pub type Searchable { letters: Letters }

pub fn Searchable.new(text: Str) -> Searchable { Searchable { letters: Letters.of(text) } }

pub fn Searchable.has_any(self, sought: [Pattern]) -> Bool {
  sought.any(pattern => pattern.is_in(@letters))
}

// Some names, each of which is found only where all of its words are.
pub type Names { patterns: List<Pattern> }

pub fn Names.of(names: [Name]) -> Names {
  claim result.patterns.size == names.size
  claim every index, name in names { result.patterns[index] == Pattern.of(name) }

  Names { patterns: names.map(name => Pattern.of(name)) }
}

pub fn Names.are_in(self, text: Searchable) -> Bool { text.has_any(@patterns) }

pub Names is Maskable {
  fn appear_in(self, text: Str) -> Bool { @are_in(Searchable.new(text)) }

  fn spans_in(self, text: Letters) -> List<Span> {
    @patterns.flat_map(pattern => pattern.find(text))
  }
}
