// What makes a file worth a look: a person's name, any two of its words, or its first initial with
// its last word, however far apart they are.
import ./names { Name, Searchable }
import ./patterns { Forms, Pattern }

pub data Hints { patterns: List<Pattern> }

pub fn Hints.of(people: [Name]) -> Hints {
  patterns = people.flat_map(person => {
    forms = Forms.of(person)
    [forms.whole] + forms.pairs + forms.initialed
  })

  Hints { patterns }
}

pub fn Hints.are_in(self, text: Searchable) -> Bool { text.has_any(@patterns) }
