// Tells whether one file's name is like another's, as a thumbnail's is like its original's.
import unicode
import ./files { file_name_of }

const min_characters = 4

// A file's name before its last dot.
fn stem_of(path: Str) -> Str { file_name_of(path).cut_last('.').0 }

// Disks differ over whether an accented letter is one character or two.
fn key_of(stem: Str) -> Text {
  if stem.is_ascii() { stem.lower_ascii() } else { unicode.nfc(unicode.fold_full(stem)) }
}

fn is_letter_or_digit(c: Char) -> Bool { unicode.is_letter(c) or unicode.is_digit(c) }

// The stems of some files, each with the indexes of the requests that it was added for.
pub type Stems { requests: Map<Text, List<Size>> }

pub fn Stems.new() -> Stems { Stems { requests: Map() } }

// Websites change the spaces and punctuation in an upload's name, so those count only in a stem
// that would be too short without them.
pub fn Stems.add(edit self, path: Str, request: Size) {
  stem = stem_of(path)
  chars = unicode.nfc(stem).char_list()
  if chars.size < min_characters { return }
  is_long = chars.count(c => is_letter_or_digit(c)) >= min_characters
  var key = ""
  for c in key_of(stem).chars {
    if is_letter_or_digit(c) or not is_long { key.push_char(c) }
  }

  @requests.get_or_insert(key, []).push_unique(request)
}

// The requests with a stem that's in this file's, with no letter or digit touching it.
pub fn Stems.requests_like(self, path: Str) -> Set<Size> {
  key = key_of(stem_of(path))

  // `bare` has just the letters and digits so far. Each start is a place in the key and in that.
  var bare = "", starts: List<(Size, Size)> = [(0, 0)], found = Set<Size>()
  for (at, c) in unicode.char_indices("{key} ") {
    if is_letter_or_digit(c) {
      bare.push_char(c)
      continue
    }

    for (start, bare_start) in starts {
      if @requests.get(key[start..at]) is some(requests) { found.extend(requests) }
      if @requests.get(bare[bare_start..]) is some(requests) { found.extend(requests) }
    }

    starts.push((at + c.utf8_size(), bare.size))
  }

  found
}
