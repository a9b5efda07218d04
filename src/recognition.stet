// Tells a placeholder from staff's own WITHHELD.txt, which is never updated or removed.
//
// Only its words can tell, since a placeholder may be moved or copied to any path. It's one if it
// has the standard sentence, words that any apply has written, or words that the plan being made
// would write.
import io
import ./files { Content, file_name_of }
import ./placeholders
import ./plans { Plan }
import ./requests { Register }

// The words that make a placeholder, besides the standard sentence.
pub type KnownWords { contents: Set<Content> }

pub fn KnownWords.of(register: Register) -> KnownWords {
  KnownWords { contents: register.written.contents }
}

// An apply saves these before it changes any placeholder, so that a crash leaves none unknown.
pub fn note_planned_words(plan: Plan, edit register: Register) {
  claim identical(register.requests, (old register).requests)

  register.add_written(plan.placeholders.wanted.map(wanted => Content.of(wanted.words)))
}

fn KnownWords.has(self, words: Str) -> Bool {
  words == placeholders.sentence or @contents.has(Content.of(words))
}

fn KnownWords.has_any_of_size(self, size: Int) -> Bool {
  size == placeholders.sentence.size or @contents.any(content => content.size == size)
}

fn has_placeholder_name(path: Str) -> Bool { file_name_of(path) == placeholders.file_name }

// Returns the words of a file that's listed below `root`, if it's a placeholder.
pub fn KnownWords.read_placeholder(self, folder: io.Folder, root: Str, entry: io.Entry) -> Text? {
  if not (has_placeholder_name(entry.name) and @has_any_of_size(entry.stat.size)) { return none }
  words = try folder.read("{root}/{entry.name}").into_text()
  if @has(words) { words } else { none }
}

// Staff's own file becomes a placeholder once its words are written anywhere. So a plan that writes
// them has to take it for one already, or it would leave something to apply. Those words aren't
// known until the plan is made, so this makes it again for as long as new ones could matter.
pub fn plan_knowing_its_own_words<E>(
  register: Register,
  plan_with: fn(KnownWords) -> Plan fails E,
) -> Plan {
  var known = KnownWords.of(register)
  loop {
    plan = plan_with(known)
    new_words = words_that_staff_may_have(plan).filter(words => not known.has(words))
    if new_words.is_empty() { return plan }
    for words in new_words { known.contents.add(Content.of(words)) }
  }
}

// The planned words that are the size of some WITHHELD.txt which was taken for staff's own.
fn words_that_staff_may_have(plan: Plan) -> List<Text> {
  own = plan.decisions.filter(decision => has_placeholder_name(decision.file.path))
  plan.placeholders.wanted
    .filter(wanted => own.any(decision => decision.file.size == wanted.words.size))
    .map(wanted => wanted.words)
}
