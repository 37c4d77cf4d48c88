import keys
import server/scenarios
import ./studio { print_run, hire, manager, test_keys, with_server }

with scenarios, Keys, keys.KeyChecks = test_keys()

fn run_with(contents: Str) -> Text {
  `{"name":"new","card_backs":"blue","contents":[` + contents + "]}"
}

const one_die: Str = `{"piece":"die","kind":"component","count":1}`

test "a run says which other runs each of its pieces is interchangeable with" {
  with_server(() => {
    _ = [print_run("first"), print_run("second", backs: "teal"), print_run("third", coins: "metal")]
    first = hire("sam", "support").get("/runs/1")
    expect first.json_at("contents.0")
      == `{"piece":"coin","kind":"component","design":"original","count":5,"interchangeable_with":[2]}`
    expect first.json_at("contents.1.interchangeable_with") == "[2,3]"
    expect first.json_at("contents.2.interchangeable_with") == "[3]"
    expect manager().get("/runs").int_at("items.size") == 3
    expect manager().get("/runs/4").status() == 404
  })
}

test "a run that makes no sense is refused" {
  with_server(() => {
    _ = print_run("first")
    for contents in [
      "",
      "{one_die},{one_die}",
      `{"piece":"die","kind":"component","count":0}`,
      `{"piece":"die ","kind":"component","count":1}`,
      `{"piece":"die","count":1}`,
    ] {
      expect manager().post("/runs", run_with(contents)).status() == 400
    }

    card_as_component = run_with(`{"piece":"dragon","kind":"component","count":2}`)
    expect manager().post("/runs", card_as_component).text_at("code") == "kind_differs"
    expect manager().post("/runs", run_with(one_die)).status() == 201
    expect manager().post("/runs", run_with(one_die)).text_at("code") == "name_taken"
  })
}

test "only a manager adds or deletes a run" {
  with_server(() => {
    (run, pat) = (print_run("first"), hire("pat", "packer"))
    expect pat.post("/runs", run_with(one_die)).status() == 403
    expect pat.delete("/runs/{run}").status() == 403
    expect manager().delete("/runs/{run}").status() == 204
    expect manager().get("/runs/{run}").status() == 404
  })
}

test "a run's labels have no space of any kind at either end" {
  with_server(() => {
    space = each(" ", "\u{a0}", "\u{2009}", "\u{3000}")
    word = each("blue", "die", "plain")
    body = run_with(`{"piece":"die","kind":"component","design":"plain","count":1}`)
    padded = each("{word}{space}", "{space}{word}")
    expect manager().post("/runs", body.replace(word, padded)).status() == 400
  })
}
