// Values that several modules' tests use.
import time
import ./files { File }
import ./names { Name }
import ./requests { Audiences, Lifting, Scope, Terms }

pub fn day(text: Str) -> time.Date { time.Date.read(text) else panic("that's a date") }

pub fn terms(scope: Scope, audiences: Audiences = :everyone) -> Terms {
  Terms { scope, audiences, lifters: ["Ruby Lane", "Tom Reed"], recorded: day("2027-01-07") }
}

pub fn lifted_by(person: Name) -> Lifting { Lifting { by: person, on: day("2027-06-01") } }

// A file's contents stand in for its digest.
pub fn file(path: Str, contents: Str, batch: Int? = none) -> File {
  var made = File(path, contents.size, batch)
  made.digest = contents
  made
}
