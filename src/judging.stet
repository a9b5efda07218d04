// Works out which files staff mean when they include or clear some paths.
import ./files { File, folders_above, place_key }
import ./plans { Plan }
import ./requests { Request, number_of }
import ./screen { refusal }
import ./suspects { Suspects }

// Every file at these places, shared or stored.
fn files_at(places: Set<Text>, plan: Plan) -> List<File> {
  plan.decisions.filter(decision => places.has(decision.file.place)).map(decision => decision.file)
}

pub fn files_to_clear(paths: [Text], plan: Plan, index: Size, suspects: Suspects) -> List<File> {
  suspected = Set.of(suspects.keys().map(path => place_key(path)))
  if paths.first_where(path => not suspected.has(place_key(path))) is some(path) {
    fail refusal("{path} isn't a suspect of request {number_of(index)}")
  }

  files_at(Set.of(paths.map(path => place_key(path))), plan)
}

// A folder stands for the request's suspects below it.
pub fn files_to_include(paths: [Text], plan: Plan, index: Size, suspects: Suspects) -> List<File> {
  var meanings = Map<Text, List<Text>>()
  for decision in plan.decisions { meanings[decision.file.place] = [decision.file.place] }
  for path, _ in suspects {
    place = place_key(path)
    for folder in folders_above(place) { meanings.get_or_insert(folder, []).push(place) }
  }

  var places = Set<Text>()
  for path in paths {
    meant = meanings.get(place_key(path)) else fail refusal(
      "{path} isn't a file, or a folder with suspects of request {number_of(index)}"
    )
    places.extend(meant)
  }

  files = files_at(places, plan)
  for file in files {
    if not plan.register.requests[index].affects(file.audience()) {
      fail refusal("request {number_of(index)} doesn't affect the audience of {file.path}")
    }
  }

  files
}

// One failed read makes a suspect of a text or a cleared file, and an include can't be undone.
// `files` have all been read since.
pub fn check_still_suspected(files: [File], request: Request, suspects: Suspects) {
  uncleared = Set.of(
    files.filter(file => not request.has_cleared(file.place, file.digest)).map(file => file.path)
  )
  for file in files {
    if suspects.get(file.path) is some(reason)
        and (reason is :unreadable or not uncleared.has(file.path)) {
      fail refusal("{file.path} couldn't be read at first, so try again")
    }
  }
}
