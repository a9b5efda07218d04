// The requests that staff have recorded, and who has lifted which.
import json { Json }
import time
import unicode
import ./access { Access }
import ./files { Content, File }
import ./names { Name, Names }

pub type Label = Text where not it.is_blank(), "can't be blank"
pub type Lifters = List<Name> where it.size > 0, "is needed"

// A family's own words, for the placeholders of their request's files.
pub type Notice = Text
  where is_one_line(it), "can't have a line break or a control character",
    it.char_count() <= 300, "can't have over 300 characters"

fn is_one_line(text: Str) -> Bool {
  not text.has_controls() and not text.contains("\u{2028}") and not text.contains("\u{2029}")
}

pub data Scope {
  works: List<Label> = [],     // ids in the catalog
  portraits: List<Name> = [],  // people who mustn't be shown
  names: List<Name> = [],      // names that mustn't appear
}

// Everyone includes audiences whose folders are made later.
pub type Audiences = everyone | only(List<Label>)

// What was asked for. It never changes once it's recorded.
pub data Terms {
  scope: Scope,
  audiences: Audiences,
  lifters: Lifters,
  recorded: time.Date,
  review: time.Date? = none,
}

pub data Lifting { by: Name, on: time.Date }

// Some files, each of which is known by its path's key, by its bytes or by both.
pub data FileSet { places: Set<Text> = Set(), contents: Set<Content> = Set() }

spec fn FileSet.has_all(self, other: FileSet) -> Bool {
  (every place in other.places { @places.has(place) })
    and every content in other.contents { @contents.has(content) }
}

// It has both the file's path and its bytes.
spec fn FileSet.has(self, file: File) -> Bool {
  @places.has(file.place) and if file.content() is some(content) { @contents.has(content) }
}

fn FileSet.add(edit self, file: File) {
  @places.add(file.place)
  if file.content() is some(content) { @contents.add(content) }
}

// A request holds the files that it has covered, by their paths and their bytes. So it goes on
// covering them if the catalog changes, or else deleting a row would return a file that nobody had
// agreed to. It also remembers the bytes that it has seen under one of its names, in any audience.
// Those are in `held.contents` too, but they hold no path.
pub data Request {
  terms: Terms,
  lifting: Lifting? = none,
  held: FileSet = FileSet {},
  included: FileSet = FileSet {},  // staff added these, which it covers even before it holds them
  cleared: Map<Text, Set<Text>> = Map(),  // for each path's key, the digests that staff found fine
}

pub fn Request.is_in_force(self) -> Bool { @lifting is none }

pub fn is_same_name(first: Str, second: Str) -> Bool {
  unicode.name_key(first) == unicode.name_key(second)
}

pub fn Request.may_be_lifted_by(self, person: Str) -> Bool {
  @terms.lifters.any(lifter => is_same_name(lifter, person))
}

pub fn Request.mentions(self, name: Name) -> Bool {
  sought = Names.of([name])
  @terms.scope.names.any(recorded => sought.appear_in(recorded))
}

pub fn Request.affects(self, audience: Str?) -> Bool {
  claim if @terms.audiences is :everyone or audience is none { result }
  claim if @terms.audiences is :only(listed) and audience is some(folder) {
    result == any name in listed { is_same_name(name, folder) }
  }

  :only(listed) = @terms.audiences else return true
  folder = audience else return true
  listed.any(name => is_same_name(name, folder))
}

pub fn Request.has_held(self, file: File) -> Bool { @held.places.has(file.place) }

// How many of the paths that it holds aren't among those that have a file.
pub fn Request.count_missing(self, places: Set<Text>) -> Int {
  @held.places.keys().count(place => not places.has(place))
}

// A file that hasn't been read has no digest, and so isn't known to be what staff saw.
pub fn Request.has_cleared(self, place: Str, digest: Str?) -> Bool {
  digest is some(now) and @cleared.get(place) is some(seen) and seen.has(now)
}

// A shared folder that has lost files, as the last apply saw it. It has no `access` if two folders
// with different readers have been removed from its path.
pub data KnownFolder { access: Access?, was_removed: Bool }

// All the words that applies have put in placeholders, for recognition.stet.
pub data Written { contents: Set<Content> = Set() }

// Existing registers have these names.
Written is Json {
  contents as "anywhere"
  removed = ["by_path"]
}

// The code knows a request by its index, while staff number them from 1. `Register.index_of`
// converts a number that they type, and this gives the one to print or save.
pub fn number_of(index: Size) -> Int { index + 1 }

pub type Register {
  pub readonly requests: List<Request> = [],
  pub readonly folders: Map<Text, KnownFolder> = Map(),
  // They're saved by number, and apart from the requests so that what decides a move can't see
  // them.
  notices: Map<Int, Text> = Map(),
  pub readonly written: Written = Written {},
}
  // No request is dropped or reworded, and none stops being in force except by `lift`.
  claim every method { keeps_terms(old self, self) }
  claim every method except [lift] { lifts_nothing(old self, self) }
  // No request ever lets go of a file.
  claim every method { keeps_holds(old self, self) }
  // Only `clear` clears a file.
  claim every method except [clear] { clears_nothing(old self, self) }
  claim every method except [set_notice] { identical(@notices, old @notices) }

pub Register is Json { is_saved = true }

pub spec fn keeps_terms(was: Register, now: Register) -> Bool {
  was.requests.size <= now.requests.size
    and every index, request in was.requests { now.requests[index].terms == request.terms }
}

pub spec fn lifts_nothing(was: Register, now: Register) -> Bool {
  was.requests.size <= now.requests.size
    and every index, request in was.requests { now.requests[index].lifting == request.lifting }
}

pub spec fn keeps_holds(was: Register, now: Register) -> Bool {
  was.requests.size <= now.requests.size and every index, request in was.requests {
    now.requests[index].held.has_all(request.held)
      and now.requests[index].included.has_all(request.included)
  }
}

spec fn clears_nothing(was: Register, now: Register) -> Bool {
  every index, request in now.requests {
    if index < was.requests.size {
      identical(request.cleared, was.requests[index].cleared)
    } else {
      request.cleared.is_empty()
    }
  }
}

// All that a plan is made from is as it was.
pub spec fn only_clears(was: Register, now: Register) -> Bool {
  identical(now.folders, was.folders)
    and identical(now.notices, was.notices)
    and identical(now.written, was.written)
    and now.requests.size == was.requests.size
    and every index, request in was.requests {
      later = now.requests[index]
      later.terms == request.terms
        and later.lifting == request.lifting
        and identical(later.held, request.held)
        and identical(later.included, request.included)
    }
}

pub spec fn only_adds_holds(was: Register, now: Register) -> Bool {
  keeps_terms(was, now) and lifts_nothing(was, now) and keeps_holds(was, now)
}

pub spec fn Register.holds(self, index: Int, file: File) -> Bool {
  0 <= index < @requests.size and @requests[index].held.has(file)
}

pub spec fn Register.includes(self, index: Int, files: [File]) -> Bool {
  0 <= index < @requests.size and every file in files { @requests[index].included.has(file) }
}

pub fn Register.new() -> Register { Register {} }

pub fn Register.index_of(self, number: Int) -> Size? {
  claim (result is not none) == (1 <= number <= @requests.size)
  claim if result is some(index) { index == number - 1 and number_of(index) == number }

  if 1 <= number <= @requests.size { number - 1 } else { none }
}

// Returns the new request's index.
pub fn Register.record(edit self, take terms: Terms) -> Size {
  claim result == (old @requests).size and @requests.size == result + 1
  claim @requests[result].terms == old terms and @requests[result].is_in_force()

  @requests.push(Request { terms })
  @requests.size - 1
}

pub fn Register.hold(edit self, index: Size, file: File) {
  require index < @requests.size
  claim @holds(index, file) and @requests.size == (old @requests).size

  @requests[index].held.add(file)
}

pub fn Register.remember_bytes(edit self, index: Size, contents: [Content]) {
  require index < @requests.size
  claim @requests.size == (old @requests).size
  claim every content in contents { @requests[index].held.contents.has(content) }

  @requests[index].held.contents.extend(contents)
}

pub fn Register.include(edit self, index: Size, files: [File]) {
  require index < @requests.size
  claim @includes(index, files) and @requests.size == (old @requests).size

  for file in files { @requests[index].included.add(file) }
}

pub fn Register.clear(edit self, index: Size, files: [File]) {
  require index < @requests.size
  claim only_clears(old self, self)

  // It clears these files, and no other path or bytes, and for no other request.
  claim every file in files { @requests[index].has_cleared(file.place, file.digest) }
  claim every at, request in @requests {
    every place: Text, digest: Text {
      if request.has_cleared(place, digest) and not (old @requests)[at].has_cleared(place, digest) {
        at == index and any file in files { file.place == place and file.digest == digest }
      }
    }
  }

  for file in files {
    digest = file.digest else panic("a file is read before it's cleared")
    @requests[index].cleared.get_or_insert(file.place, Set()).add(digest)
  }
}

pub fn Register.notice_of(self, index: Size) -> Text? { @notices.get(number_of(index)) }

// With no words, the request has no notice.
pub fn Register.set_notice(edit self, index: Size, words: Str) {
  claim identical(self, Register { ..old self, notices: @notices })
  claim if words.is_empty() { @notice_of(index) is none } else { @notice_of(index) == words }
  claim every other: Int {
    if other != number_of(index) { @notices.get(other) == (old @notices).get(other) }
  }

  number = number_of(index)
  if words.is_empty() { _ = @notices.swap_remove(number) } else { @notices[number] = words }
}

pub fn Register.set_folder(edit self, path: Str, take folder: KnownFolder) {
  claim identical(@requests, old @requests)

  @folders[path] = folder
}

pub fn Register.add_written(edit self, contents: [Content]) {
  claim identical(self, Register { ..old self, written: @written })
  claim every content: Content {
    @written.contents.has(content)
      == ((old @written).contents.has(content) or contents.has(content))
  }

  @written.contents.extend(contents)
}

pub table LiftRefusal | reason: Str {
  no_such_request     | "there's no such request"
  already_lifted      | "it has already been lifted"
  not_permitted       | "that person isn't one of those who may lift it"
}

pub fn Register.lift(edit self, index: Size, lifting: Lifting) {
  require index < @requests.size
  claim succeeds
    == ((old @requests)[index].is_in_force()
      and (old @requests)[index].may_be_lifted_by(lifting.by))
  claim if succeeds { @requests[index].lifting == lifting }
  claim @requests.size == (old @requests).size
  claim every at, request in old @requests {
    if fails or at != index { @requests[at] == request }
  }

  edit request = @requests[index]
  if not request.is_in_force() { fail LiftRefusal.already_lifted }
  if not request.may_be_lifted_by(lifting.by) { fail LiftRefusal.not_permitted }
  request.lifting = lifting
}

// The names in every request that's in force, whichever audiences it affects.
pub fn Register.withheld_names(self) -> List<Name> {
  claim every request in @requests {
    if request.is_in_force() {
      every name in request.terms.scope.names { result.has(name) }
    }
  }

  var withheld = List<Name>()
  for request in @requests {
    if request.is_in_force() { withheld.extend(request.terms.scope.names) }
  }

  withheld
}
