import ./samples { lifted_by, terms }

fn two_requests() -> Register {
  var register = Register.new()
  expect register.record(terms(Scope { names: ["Mary Napa"] })) == 0
  expect register.record(terms(Scope { names: ["Joe West"], portraits: ["Ann Hill"] })) == 1
  register
}

test "any one of the people whom a request names can lift it, once" {
  var register = two_requests()
  register.lift(0, lifted_by(each("Ruby Lane", " tom REED")))
  expect register.requests.map(request => request.is_in_force()) == [false, true]
  expect register.lift(0, lifted_by("Ruby Lane")) fails :already_lifted
}

test "nobody else can lift it" {
  var register = two_requests()
  expect register.lift(0, lifted_by(each("Ruby", "Ruby Lane Jr", "Mary Napa"))) fails :not_permitted
}

test "requests are numbered from 1" {
  register = two_requests()
  expect register.index_of(1) == 0 and register.index_of(2) == 1
  expect register.index_of(each(Int.min_value(), -1, 0, 3)) is none
}

test "a name is withheld until its request is lifted" {
  var register = two_requests()
  expect register.withheld_names() == ["Mary Napa", "Joe West"]
  register.lift(0, lifted_by("Ruby Lane"))
  expect register.withheld_names() == ["Joe West"]
}
