import ./samples { lifted_by, terms }

fn two_requests() -> Register {
  var register = Register.new()
  expect register.record(terms(Scope { names: ["Mary Napa"] })) == 1
  expect register.record(terms(Scope { names: ["Joe West"], portraits: ["Ann Hill"] })) == 2
  register
}

test "any one of the people whom a request names can lift it, once" {
  var register = two_requests()
  register.lift(1, lifted_by(each("Ruby Lane", " tom REED")))
  expect register.requests.map(request => request.is_in_force()) == [false, true]
  expect register.lift(1, lifted_by("Ruby Lane")) fails :already_lifted
}

test "nobody else can lift it" {
  var register = two_requests()
  expect register.lift(1, lifted_by(each("Ruby", "Ruby Lane Jr", "Mary Napa"))) fails :not_permitted
  expect register.lift(each(-1, 0, 3), lifted_by("Ruby Lane")) fails :no_such_request
}

test "a name is withheld until its request is lifted" {
  var register = two_requests()
  expect register.withheld_names() == ["Mary Napa", "Joe West"]
  register.lift(1, lifted_by("Ruby Lane"))
  expect register.withheld_names() == ["Joe West"]
}
