// A slow model of a small center, written from SPEC.md and NOTES.md. It calls none of the program.

// A picture that isn't in the catalog has no id. `content` is what its file holds.
pub table Picture | id: Str? | path: Str                 | content: Str | shows: Str {
  river           | "A"      | "public/river.jpg"        | "1"          | ""
  hills           | "B"      | "members/hills.jpg"       | "2"          | ""
  sitting         | "C"      | "public/sitting.jpg"      | "3"          | "Joe West"
  poster          | "D"      | "public/print/poster.pdf" | "4"          | ""
  rescan          | "E"      | "members/rescan.jpg"      | "1"          | ""
  named           | none     | "public/MaryNapa/1.jpg"   | "2"          | ""
  loose           | none     | "members/loose.pdf"       | "4"          | ""
  flyer           | "F"      | "flyer.pdf"               | "5"          | ""
  unfiled         | none     | "unfiled.jpg"             | "3"          | ""
}

pub table Subject | option: Str {
  river           | "--work A"
  hills           | "--work B"
  poster          | "--work D"
  flyer           | "--work F"
  portrait        | "--portrait 'Joe West'"
  named           | "--name 'Mary Napa'"
}

pub table Reach | option: Str {
  everyone      | "--everyone"
  public        | "--audience public"
  members       | "--audience members"
}

pub type Relation = crop_of | contains
pub data Link { made: Picture, relation: Relation, source: Picture }

data Ask { subject: Subject, reach: Reach, is_lifted: Bool = false, covered: List<Picture> = [] }

pub type Model { pub links: List<Link> = [], asks: List<Ask> = [], withdrawn: List<Picture> = [] }

pub fn Model.new() -> Model { Model {} }

pub fn Model.catalog(self) -> Text {
  var text = "id,title,artist,shows,crop_of,contains,files\n"
  for picture in Picture.all {
    id = picture.id else continue
    cells = Relation.all.map(relation => {
      @links
        .filter(link => link.made == picture and link.relation == relation)
        .filter_map(link => link.source.id)
        .join(";")
    })

    text.add("{id},,,{picture.shows},{cells.join(",")},{picture.path}\n")
  }

  text
}

pub fn Model.record(edit self, subject: Subject, reach: Reach) {
  @asks.push(Ask { subject, reach })
  for edit ask in @asks {
    if ask.is_lifted { continue }
    ask.covered = covered_by(ask, @links).filter(picture => @withdrawn.has(picture))
  }
}

// Returns whether there was such a request to lift.
pub fn Model.lift(edit self, index: Int) -> Bool {
  if index >= @asks.size or @asks[index].is_lifted { return false }
  @asks[index].is_lifted = true
  true
}

pub fn Model.withholds_name(self) -> Bool {
  @asks.any(ask => ask.subject is :named and not ask.is_lifted)
}

fn spreads(links: [Link], from: Picture, to: Picture) -> Bool {
  if from.content == to.content { return true }
  if from.id is none or to.id is none { return false }
  links.any(
    link => (link.source, link.made) == (from, to)
      or link == Link { made: from, relation: :crop_of, source: to }
  )
}

table picture_of(subject: Subject) -> Picture {
  :river    => :river
  :hills    => :hills
  :poster   => :poster
  :flyer    => :flyer
  :portrait => :sitting
  :named    => :named
}

fn covered_by(ask: Ask, links: [Link]) -> List<Picture> {
  var restricted = ask.covered + [picture_of(ask.subject)]
  for _ in Picture.all {
    for to in Picture.all {
      if restricted.any(from => spreads(links, from, to)) { restricted.push_unique(to) }
    }
  }

  restricted.filter(
    picture => ask.reach is :everyone
      or picture.path.starts_with(ask.reach.name)
      or not picture.path.has('/')
  )
}

pub fn Model.apply(edit self) {
  @withdrawn = []
  for edit ask in @asks {
    if ask.is_lifted { continue }
    ask.covered = covered_by(ask, @links)
    @withdrawn.extend(ask.covered)
  }
}

// The paths and contents of the pictures that are in the store, or of those that aren't.
pub fn Model.files(self, is_stored: Bool) -> List<(Text, Text)> {
  Picture.all
    .filter(picture => @withdrawn.has(picture) == is_stored)
    .map(picture => (copy picture.path, copy picture.content))
    .sorted()
}
