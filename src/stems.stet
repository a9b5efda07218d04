// Tells whether one file's name is like another's, as a thumbnail's is like its original's.
import unicode
import ./files { file_name_of }

const min_characters = 4

// A file's name before its last dot.
fn stem_of(path: Str) -> Str { file_name_of(path).cut_last('.').0 }

// Disks differ over whether an accented letter is one character or two.
fn key_of(stem: Str) -> Text {
  if stem.is_ascii() { stem.lower_ascii() } else { unicode.nfc(unicode.fold_full(stem)) }
}

fn is_letter_or_digit(c: Char) -> Bool { unicode.is_letter(c) or unicode.is_digit(c) }

// The stems of some files, each with the indexes of the requests that it was added for.
pub type Stems { requests: Map<Text, List<Size>> }

pub fn Stems.new() -> Stems { Stems { requests: Map() } }

pub fn Stems.add(edit self, path: Str, request: Size) {
  stem = stem_of(path)
  if unicode.nfc(stem).char_count() >= min_characters {
    @requests.get_or_insert(key_of(stem), []).push_unique(request)
  }
}

// The requests with a stem that's in this file's, with no letter or digit touching it.
pub fn Stems.requests_like(self, path: Str) -> Set<Size> {
  key = key_of(stem_of(path))
  var starts: List<Size> = [0], found = Set<Size>()
  for (at, c) in unicode.char_indices("{key} ") {
    if is_letter_or_digit(c) { continue }
    for start in starts {
      if @requests.get(key[start..at]) is some(requests) { found.extend(requests) }
    }

    starts.push(at + c.utf8_size())
  }

  found
}
