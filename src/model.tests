// A slow model of a small center, written from SPEC.md and NOTES.md. It calls none of the program.

// Some have the same size, and some don't, since sizes decide which files are read.
pub table Contents | text: Str {
  empty            | ""
  one              | "1"
  two              | "2"
  three            | "33"
  four             | "44"
  five             | "555"
  six              | "6"
  hint             | "M. Napa"
}

// A path in shared/. One that isn't in the catalog has no id.
pub table Picture | id: Str? | path: Str                  | at_first: Contents | shows: Str {
  river           | "A"      | "public/river.jpg"         | :one               | ""
  hills           | "B"      | "members/hills.jpg"        | :two               | ""
  sitting         | "C"      | "public/Hills_sitting.jpg" | :three             | "Joe West"
  poster          | "D"      | "public/print/poster.svg"  | :four              | ""
  rescan          | "E"      | "members/river-2.jpg"      | :one               | ""
  named           | none     | "public/MaryNapa/1.jpg"    | :two               | ""
  loose           | none     | "members/loose.txt"        | :four              | ""
  flyer           | "F"      | "flyer.pdf"                | :five              | ""
  unfiled         | none     | "j-west-flyer.jpg"         | :three             | ""
}

pub table Subject | option: Str {
  river           | "--work A"
  hills           | "--work B"
  poster          | "--work D"
  flyer           | "--work F"
  portrait        | "--portrait 'Joe West'"
  named           | "--name 'Mary Napa'"
}

pub table Reach | option: Str {
  everyone      | "--everyone"
  public        | "--audience public"
  members       | "--audience members"
}

// What staff type as a notice, and what's shown while Mary Napa is withheld.
pub table Saying | typed: Str       | masked: Str {
  blank          | " "              | ""
  rest           | "Let it rest."   | "Let it rest."
  spaced         | " Let it rest. " | "Let it rest."
  ring           | "Ring us."       | "Ring us."
  naming         | "Ask Mary Napa." | "Ask *** ***."
  initialing     | "Ask M. Napa."   | "Ask ***. ***."
}

pub type Relation = crop_of | contains
pub data Link { made: Picture, relation: Relation, source: Picture }

pub data Version { picture: Picture, contents: Contents }

data Ask {
  subject: Subject,
  reach: Reach,
  is_lifted: Bool = false,
  held: List<Version> = [],
  remembered: List<Contents> = [],
  included: List<Version> = [],
  cleared: List<Version> = [],
  notice: Saying = :blank,
}

pub type Model {
  pub links: List<Link> = [],
  pub written: List<Text> = [],  // the words of every placeholder so far. A copy of one is one too
  asks: List<Ask> = [],
  pub readonly shown: List<Version>,
  pub readonly stored: List<Version> = [],  // from the newest
}

pub fn Model.new() -> Model {
  Model { shown: Picture.all.map(picture => Version { picture, contents: picture.at_first }) }
}

pub fn Model.catalog(self) -> Text {
  var text = "id,title,artist,shows,crop_of,contains,files\n"
  for picture in Picture.all {
    id = picture.id else continue
    cells = Relation.all.map(relation => {
      @links
        .filter(link => link.made == picture and link.relation == relation)
        .filter_map(link => link.source.id)
        .join(";")
    })

    text.add("{id},,,{picture.shows},{cells.join(",")},{picture.path}\n")
  }

  text
}

pub fn Model.delete(edit self, picture: Picture) { @shown.retain(file => file.picture != picture) }

pub fn Model.put(edit self, file: Version) {
  @delete(file.picture)
  @shown.push(file)
}

// Someone takes a picture's newest version out of the store by hand.
pub fn Model.unstore(edit self, picture: Picture) {
  @stored.remove(@stored.find_where(file => file.picture == picture) else panic("it's stored"))
}

// Returns the request's number.
pub fn Model.record(edit self, subject: Subject, reach: Reach) -> Int {
  @asks.push(Ask { subject, reach })
  @preview()
  @asks.size
}

// Only a file's path has the name, while every other subject has a row.
pub fn Model.matches(self, subject: Subject) -> Bool {
  subject is not :named or (@shown + @stored).any(file => file.picture is :named)
}

// Returns whether there was such a request to lift.
pub fn Model.lift(edit self, index: Int) -> Bool {
  if index >= @asks.size or @asks[index].is_lifted { return false }
  @asks[index].is_lifted = true
  true
}

// Returns whether there was such a request in force.
pub fn Model.give_notice(edit self, index: Int, notice: Saying) -> Bool {
  if index >= @asks.size or @asks[index].is_lifted { return false }
  @asks[index].notice = notice
  true
}

pub fn Model.withholds_name(self) -> Bool {
  @asks.any(ask => ask.subject is :named and not ask.is_lifted)
}

fn is_linked(links: [Link], from: Picture, to: Picture) -> Bool {
  if from.id is none or to.id is none { return false }
  links.any(
    link => (link.source, link.made) == (from, to)
      or link == Link { made: from, relation: :crop_of, source: to }
  )
}

table picture_of(subject: Subject) -> Picture {
  :river    => :river
  :hills    => :hills
  :poster   => :poster
  :flyer    => :flyer
  :portrait => :sitting
  :named    => :named
}

// The pictures that a request restricts, whichever audience has them.
fn Model.restricted(self, ask: Ask) -> List<Picture> {
  if ask.is_lifted { return [] }
  files = @shown + @stored + ask.held + ask.included
  var restricted = (ask.held + ask.included).map(file => file.picture) + [picture_of(ask.subject)]
  for _ in Picture.all {
    contents =
      files.filter(file => restricted.has(file.picture)).map(file => file.contents) + ask.remembered
    for file in files {
      if file.contents is not :empty and contents.has(file.contents) {
        restricted.push_unique(file.picture)
      }
    }

    for to in Picture.all {
      if restricted.any(from => is_linked(@links, from, to)) { restricted.push_unique(to) }
    }
  }

  restricted
}

fn Ask.affects(self, picture: Picture) -> Bool {
  @reach is :everyone or picture.path.starts_with(@reach.name) or not picture.path.has('/')
}

fn Model.covered(self, ask: Ask) -> List<Picture> {
  @restricted(ask).filter(picture => ask.affects(picture))
}

// The picture whose stem is in this one's.
table original_of(picture: Picture) -> Picture? {
  :sitting => :hills
  :rescan  => :river
  :unfiled => :flyer
  else     => none
}

fn Model.versions_of(self, picture: Picture) -> List<Version> {
  (@shown + @stored).filter(file => file.picture == picture)
}

fn Model.reason_to_suspect(self, ask: Ask, picture: Picture) -> Text? {
  restricted = @restricted(ask)
  files = @versions_of(picture).filter(file => not ask.cleared.has(file))
  if ask.is_lifted or not ask.affects(picture) or restricted.has(picture) or files.is_empty() {
    return none
  }

  if original_of(picture) is some(original)
      and restricted.has(original)
      and not @versions_of(original).is_empty() {
    return "like a covered file"
  }

  if ask.subject is :portrait and picture is :unfiled { return "may name the person" }
  has_hint = picture is :poster | :loose and files.any(file => file.contents is :hint)
  if ask.subject is :named and has_hint { "name in its text" } else { none }
}

pub fn Model.suspects(self, index: Int) -> List<Picture> {
  ask = @asks.get(index) else return []
  Picture.all
    .filter(picture => @reason_to_suspect(ask, picture) is not none)
    .sorted_by(picture => picture.path)
}

pub fn Model.suspect_counts(self) -> List<Text> {
  List.filled_by(@asks.size, index => index).filter_map(index => {
    count = @suspects(index).size
    if count == 0 { return none }
    noun = if count == 1 { "suspect" } else { "suspects" }
    "attention: request {index + 1} has {count} {noun} to include or clear"
  })
}

pub fn Model.suspects_output(self) -> Text {
  var lines = List<Text>()
  for index, ask in @asks {
    for picture in @suspects(index) {
      reason = @reason_to_suspect(ask, picture) else panic("it's a suspect")
      lines.push("suspect   {picture.path}  (request {index + 1}: {reason})")
    }
  }

  if lines.is_empty() { return "There are no suspects.\n" }
  (lines + @suspect_counts()).join("\n") + "\n"
}

// Returns whether the pictures could be included.
pub fn Model.include(edit self, index: Int, pictures: [Picture]) -> Bool {
  ask = @asks.get(index) else return false
  if ask.is_lifted or pictures.is_empty() { return false }
  if pictures.any(picture => @versions_of(picture).is_empty() or not ask.affects(picture)) {
    return false
  }

  files = pictures.flat_map(picture => @versions_of(picture))
  @asks[index].included.append(files)
  @preview()
  true
}

// Returns whether the picture could be cleared.
pub fn Model.clear(edit self, index: Int, picture: Picture) -> Bool {
  if not @suspects(index).has(picture) { return false }
  files = @versions_of(picture)
  @asks[index].cleared.append(files)
  true
}

fn Model.hold(edit self, files: [Version]) {
  for index in 0..@asks.size {
    covered = @covered(@asks[index])
    for file in files {
      if covered.has(file.picture) { @asks[index].held.push_unique(file) }
    }
  }
}

pub fn Model.preview(edit self) { @hold(@stored) }

fn Model.named_contents(self) -> List<Contents> {
  (@shown + @stored)
    .filter(file => file.picture.path.contains("MaryNapa") and file.contents is not :empty)
    .map(file => file.contents)
}

pub fn Model.has_new_named_bytes(self) -> Bool {
  @asks.any(ask => {
    known = ask.remembered + ask.held.map(file => file.contents)
    ask.subject is :named
      and not ask.is_lifted
      and @named_contents().any(contents => not known.has(contents))
  })
}

pub fn Model.apply(edit self) {
  // It notes the bytes under a withheld name, whichever audience has them.
  named = @named_contents()
  for edit ask in @asks {
    if ask.subject is :named { ask.remembered.extend(named) }
  }

  covered = @asks.flat_map(ask => @covered(ask))
  @hold(@shown + @stored)
  var stored = @shown.filter(file => covered.has(file.picture))
  @shown.retain(file => not covered.has(file.picture))
  for file in @stored {
    if @shown.has(file) { continue }
    if covered.has(file.picture) or @shown.any(other => other.picture == file.picture) {
      stored.push(file)
    } else {
      @shown.push(file)
    }
  }

  @stored = stored
}

// After an apply: each placeholder's path and words. `folders` are those in shared/, as in "a/b/".
pub fn Model.placeholders(self, folders: [Text]) -> Map<Text, Text> {
  var placeholders = Map<Text, Text>()
  for ask in @asks {
    for picture in @covered(ask) {
      if @versions_of(picture).is_empty() { continue }
      nearest = folders
          .filter(folder => picture.path.starts_with(folder))
          .filter(folder => not (@withholds_name() and folder.contains("MaryNapa")))
          .max_by(folder => folder.size)
          .map(folder => copy folder)
        else ""
      line = if @withholds_name() { ask.notice.masked } else { ask.notice.typed.trim() }
      sentence = "Some files have been withdrawn from this folder at the community's request.\n"
      edit words = placeholders.get_or_insert("{nearest}WITHHELD.txt", sentence)
      if not line.is_empty() and not words.contains("\n{line}\n") { words.add("{line}\n") }
    }
  }

  placeholders
}

// The line for a request in force that holds paths which have no file, if it does.
pub fn Model.missing_line(self, index: Int) -> Text? {
  ask = try @asks.get(index)
  count = Picture.all.count(picture => {
    ask.held.any(file => file.picture == picture)
      and not (@shown + @stored).any(file => file.picture == picture)
  })

  if ask.is_lifted or count == 0 { return none }
  files = if count == 1 { "1 file that isn't" } else { "{count} files that aren't" }
  "attention: request {index + 1} holds {files} in the store"
}

pub fn Model.missing_lines(self) -> List<Text> {
  List.filled_by(@asks.size, index => @missing_line(index)).filter_map(line => line)
}

// After an apply: whether a restricted item's file or a held one is nowhere, a stored file can't
// return, or there's a suspect.
pub fn Model.needs_attention(self) -> Bool {
  present = (@shown + @stored).map(file => file.picture)
  restricted = @asks.flat_map(ask => @restricted(ask))
  covered = @asks.flat_map(ask => @covered(ask))
  restricted.any(picture => picture.id is not none and not present.has(picture))
    or @stored.any(file => not covered.has(file.picture))
    or not @missing_lines().is_empty()
    or not @suspect_counts().is_empty()
}

pub fn paths_and_contents(files: [Version]) -> List<(Text, Text)> {
  files.map(file => (copy file.picture.path, copy file.contents.text)).sorted()
}
