import ./requests { Audiences, FileSet, Scope }
import ./samples { file, lifted_by, terms }

const path = "public/art/a.jpg"
const folders = Set.of<Text>(["public", "public/art", "members"])

fn in_force(audiences: Audiences = :everyone) -> Request {
  Request { terms: terms(Scope { works: ["a"] }, audiences) }
}

fn holding(request: Request) -> Request {
  Request { ..request, held: FileSet { places: Set.of([path]) } }
}

fn lifted() -> Request {
  Request { ..holding(in_force()), lifting: lifted_by("Tom Reed") }
}

// No trace reaches anything, as if the catalog had been emptied.
fn actions(requests: [Request], inventory: Inventory) -> List<Action> {
  decide(requests, requests.map(_ => Trace()), inventory).map(decision => decision.action)
}

fn with_files(take files: List<File>) -> Inventory { Inventory { files, folders } }

test "a traced file is withdrawn from the audiences affected, and from outside any audience" {
  files = [
    file(path, "a"),
    file("members/a.jpg", "a"),
    file("a.jpg", "a"),
    file("public/b.jpg", "b"),
  ]
  trace = Set.of(files[..3].map(traced => tracing.place_node(traced.path)))
  decisions = decide([in_force(:only(["Public"]))], [trace], with_files(copy files))
  expect decisions.map(decision => decision.action) == [:withdraw, :leave, :withdraw, :leave]
}

test "a file returns only when its last request is lifted" {
  inventory = with_files([file(path, "a", batch: 1)])
  expect actions([holding(in_force())], inventory) == [:keep]
  expect actions([lifted(), holding(in_force())], inventory) == [:keep]
  expect actions([lifted(), lifted()], inventory) == [:restore]
  expect actions([lifted(), in_force()], inventory) == [:restore]
}

test "a later request keeps a file that an earlier one withdrew" {
  traces = [Trace(), Set.of([tracing.place_node(path)])]
  [decision] = decide([lifted(), in_force()], traces, with_files([file(path, "a", batch: 1)]))
    else panic("one file")
  expect decision.action == :keep and decision.holders == [1]
}

test "a file that no request put in the store stays there" {
  inventory = with_files([file("public/b.jpg", "b", batch: 1)])
  expect actions([lifted()], inventory) == [:stuck(:unexplained)]
}

test "a return replaces nothing" {
  stored = file(path, "a", batch: 1)
  taken = Action.stuck(:place_taken)
  expect actions([lifted()], with_files([file(path, "new"), stored])) == [:leave, taken]
  expect actions([lifted()], with_files([file(path, "new", batch: 2), stored])) == [:restore, taken]
  expect actions([lifted()], with_files([file("public/art", "new"), stored])) == [:leave, taken]
  expect actions([lifted()], Inventory { files: [stored], folders, links: Set.of([path]) })
    == [taken]
  expect actions([lifted()], with_files([file(path, "a"), stored])) == [:leave, :drop_spare]
}

test "a return doesn't make an audience's folder" {
  expect actions([lifted()], Inventory { files: [file(path, "a", batch: 1)] })
    == [:stuck(:audience_gone)]
}
