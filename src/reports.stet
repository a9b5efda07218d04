// The wording of what the commands print.
import time
import ./requests { Audiences, Register, Request }

pub fn list_requests(register: Register, today: time.Date) -> List<Text> {
  if register.requests.is_empty() { return ["No requests have been recorded."] }
  var lines = List<Text>()
  for index, request in register.requests {
    terms = request.terms
    lines.push("Request {index + 1}: {standing(request, today)}")
    lines.push("  recorded: {terms.recorded}")
    for work in terms.scope.works { lines.push("  work: {work}") }
    for person in terms.scope.portraits { lines.push("  portraits of: {person}") }
    for name in terms.scope.names { lines.push("  name: {name}") }
    lines.push("  withheld from: {describe_audiences(terms.audiences)}")
    for lifter in terms.lifters { lines.push("  may be lifted by: {lifter}") }
  }

  lines
}

fn standing(request: Request, today: time.Date) -> Text {
  if request.lifting is some(lifting) { return "lifted on {lifting.on} by {lifting.by}" }
  review = request.terms.review else return "in force"
  if review <= today {
    "in force, review due since {review}"
  } else {
    "in force, review on {review}"
  }
}

fn describe_audiences(audiences: Audiences) -> Text {
  match audiences {
    :everyone => "everyone"
    :only(listed) => listed.join(", ")
  }
}
