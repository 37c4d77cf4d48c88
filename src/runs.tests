import keys
import random
import tasks
import server/scenarios
import server/test_db
import ./database { Migrations }
import ./main
import ./spelling_model { Meant, Slip, Typed, TypedCard, TypedRun }
import ./studio {
  ask, content_json, deliver, enter_run, hire, is_refused, manager, plan_for, print_run, test_keys,
  with_server, with_upgrade_from,
}

with scenarios, Keys, keys.KeyChecks = test_keys()

fn one_die() -> Text { content_json("die", :component) }

test "a run says which other runs each of its pieces is interchangeable with" {
  with_server(() => {
    _ = [print_run("first"), print_run("second", backs: "teal"), print_run("third", coins: "metal")]
    first = hire("sam", "support").get("/runs/1")
    expect first.json_at("contents.0")
      == `{"piece":"coin","kind":"component","design":"original","count":5,"interchangeable_with":[2]}`
    expect first.json_at("contents.1.interchangeable_with") == "[2,3]"
    expect first.json_at("contents.2.interchangeable_with") == "[3]"
    expect manager().get("/runs").int_at("items.size") == 3
    expect manager().get("/runs/4").status() == 404
  })
}

test "a run that makes no sense is refused" {
  with_server(() => {
    _ = print_run("first")
    mistakes: List<List<Text>> = [
      [],
      [one_die(), one_die()],
      [content_json("die", :component, count: 0)],
      [content_json("die ", :component)],
      [`{"piece":"die","count":1}`],
    ]

    for contents in mistakes { expect enter_run("new", "blue", contents).status() == 400 }

    card_as_component = content_json("dragon", :component, count: 2)
    expect is_refused(enter_run("new", "blue", [card_as_component]), 409, "kind_differs")
    expect enter_run("new", "blue", [one_die()]).status() == 201
    expect is_refused(enter_run("new", "blue", [one_die()]), 409, "name_taken")
  })
}

test "only a manager adds or deletes a run" {
  with_server(() => {
    (run, pat) = (print_run("first"), hire("pat", "packer"))
    expect enter_run("new", "blue", [one_die()], by: pat).status() == 403
    expect pat.delete("/runs/{run}").status() == 403
    expect manager().delete("/runs/{run}").status() == 204
    expect manager().get("/runs/{run}").status() == 404
  })
}

test "a run's labels have no space of any kind at either end" {
  with_server(() => {
    space = each(" ", "\u{a0}", "\u{2009}", "\u{3000}")
    var labels: List<Text> = ["blue", "die", "plain"]
    at = each(0..3)
    labels[at] = each("{labels[at]}{space}", "{space}{labels[at]}")
    expect enter_run("new", labels[0], [content_json(labels[1], :component, labels[2])]).status()
      == 400
  })
}

// ## Labels that look alike

fn first_pieces() -> List<Text> {
  [content_json("dragon"), content_json("caf\u{e9}", :component, "Wood")]
}

fn with_first_run(scene: fn()) {
  with_server(() => {
    expect enter_run("first", "dark blue", first_pieces()).status() == 201
    scene()
  })
}

test "backs that look like an earlier run's are refused, and nothing is saved" {
  with_first_run(() => {
    for backs in ["Dark Blue", "dark  blue", "dark\u{a0}blue", "dark blue \u{200b}"] {
      reply = enter_run("reprint", backs, first_pieces())
      expect is_refused(reply, 409, "looks_alike")
      expect reply.text_at("error")
        == "the backs \"{backs}\" look like \"dark blue\" in an earlier run"
    }

    expect manager().get("/runs").int_at("items.size") == 1
    reprint = enter_run("reprint", "dark blue", first_pieces()).int_at("id")
    expect manager().get("/runs/{reprint}").json_at("contents.1.interchangeable_with") == "[1]"
  })
}

test "a control character or a blank Braille cell doesn't hide a lookalike" {
  with_first_run(() => {
    for backs in [
      "dark blue\u{7f}",
      "dark blue\u{2800}",
      "d\u{1}ark blue",
      "dark\u{2800}blue",
      "dark\tblue",
    ] {
      expect is_refused(enter_run("reprint", backs, first_pieces()), 409, "looks_alike")
    }

    dragon = content_json("dragon\u{9f}")
    expect is_refused(enter_run("reprint", "dark blue", [dragon]), 409, "looks_alike")
    expect enter_run("other", "dark\u{7f}blue", first_pieces()).status() == 201
  })
}

test "a blank Braille cell may end a label, and case follows the rules for all languages" {
  with_server(() => {
    dragon = [content_json("dragon")]
    for backs in ["teal\u{2800}", "fire", "ışık", "IŞIK"] {
      expect enter_run("with {backs}", backs, dragon).status() == 201
    }

    for backs in ["teal", "\u{fb01}re"] {
      expect is_refused(enter_run("other", backs, dragon), 409, "looks_alike")
    }
  })
}

test "backs that lack a space are other backs" {
  with_first_run(() => {
    other = enter_run("other", "darkblue", first_pieces()).int_at("id")
    expect manager().get("/runs/{other}").json_at("contents.1.interchangeable_with") == "[]"
  })
}

test "a piece whose name looks like an earlier one's is refused, whatever its kind" {
  with_first_run(() => {
    for (typed, earlier) in [("Dragon", "dragon"), ("cafe\u{301}", "caf\u{e9}")] {
      for kind in Kind.all {
        reply = enter_run("reprint", "dark blue", [content_json(typed, kind)])
        expect is_refused(reply, 409, "looks_alike")
        expect reply.text_at("error")
          == "the piece \"{typed}\" looks like \"{earlier}\" in an earlier run"
      }
    }

    expect enter_run("reprint", "dark blue", [content_json("cafe")]).status() == 201
  })
}

test "a design is refused if it looks like one of the same piece, even the default" {
  with_first_run(() => {
    reply = enter_run("reprint", "dark blue", [content_json("dragon", design: "Original")])
    expect is_refused(reply, 409, "looks_alike")
    expect reply.text_at("error")
      == `the design "Original" of "dragon" looks like "original" in an earlier run`

    wooden_cafe = content_json("caf\u{e9}", :component, "wood")
    expect is_refused(enter_run("reprint", "dark blue", [wooden_cafe]), 409, "looks_alike")
    expect enter_run("deluxe", "dark blue", [content_json("dragon", design: "wood")]).status()
      == 201
    expect is_refused(enter_run("reprint", "dark blue", [wooden_cafe]), 409, "looks_alike")
  })
}

test "two new pieces of one run can't look alike" {
  with_first_run(() => {
    reply = enter_run("elves", "dark blue", [content_json("elf"), content_json("Elf")])
    expect is_refused(reply, 409, "looks_alike")
    expect reply.text_at("error") == `the piece "Elf" looks like "elf" in this run`

    twice = enter_run("elves", "dark blue", [content_json("elf"), content_json("elf")])
    expect is_refused(twice, 400, "listed_twice")
  })
}

test "a refusal has both spellings whole and unescaped, and neither is logged" {
  with_server(() => {
    earlier = `"foil" \ {message} ` + "\u{1f3b2}".repeat(81)
    typed = earlier.replace("m", "M")
    expect enter_run("first", earlier, first_pieces()).status() == 201

    since = scenarios.checkpoint()
    message = enter_run("reprint", typed, first_pieces()).text_at("error")
    expect message.contains(typed) and message.contains(earlier)
    expect not since.was_logged("foil")
  })
}

test "any other refusal comes before a lookalike's" {
  with_first_run(() => {
    (elf, dragon) = (content_json("elf"), content_json("dragon", :component))
    expect is_refused(enter_run("first", "Dark Blue", [elf]), 409, "name_taken")
    expect is_refused(enter_run("other", "Dark Blue", [elf, elf]), 400, "listed_twice")
    expect is_refused(enter_run("other", "Dark Blue", [dragon]), 409, "kind_differs")
    expect enter_run("other", "dark blue ", [elf]).status() == 400
    expect enter_run("other", "Dark Blue", [content_json("elf\u{0}")]).status() == 400
  })
}

test "a deleted run's labels no longer count" {
  with_first_run(() => {
    mistyped = enter_run("mistyped", "Teal", [content_json("Elf")]).int_at("id")
    expect is_refused(enter_run("retyped", "teal", first_pieces()), 409, "looks_alike")
    expect manager().delete("/runs/{mistyped}").status() == 204
    expect enter_run("retyped", "teal", [content_json("elf")]).status() == 201
  })
}

test "lookalikes that are already stored stay apart, and each can still be entered" {
  older: Sql = """
    insert into print_run (name, card_backs) values ('first', 'blue'), ('reprint', 'Blue');
    insert into content values (1, 'dragon', 'card', 'original', 1), (1, 'elf', 'card', 'foil', 1),
      (2, 'dragon', 'card', 'original', 1), (2, 'Elf', 'card', 'foil', 1)
    """
  test_db.run(main.main, Migrations.steps, inserts: [older], () => {
    expect deliver(1, [("dragon", 50)]).status() == 204
    expect plan_for(ask(2, [("dragon", 1)])).text_at("action") == "wait"

    elves = [content_json("elf"), content_json("Elf")]
    for backs in ["blue", "Blue"] {
      expect enter_run("more {backs}", backs, elves).status() == 201
    }

    expect is_refused(enter_run("more", "BLUE", elves), 409, "looks_alike")
  })
}

test "stored backs that differ by a control character stay apart, and each can still be entered" {
  older: Sql = """
    insert into print_run (name, card_backs) values ('first', 'blue'), ('next', 'blue' || chr(127));
    insert into content values (1, 'dragon', 'card', 'original', 1),
      (2, 'dragon', 'card', 'original', 1)
    """
  with_upgrade_from(:without_check_for_control_characters, older, () => {
    expect deliver(2, [("dragon", 50)]).status() == 204
    expect plan_for(ask(1, [("dragon", 1)])).text_at("action") == "wait"
    expect plan_for(ask(2, [("dragon", 1)])).text_at("action") == "fill"
    for backs in ["blue", "blue\u{7f}"] {
      expect enter_run("more {backs}", backs, [content_json("dragon")]).status() == 201
    }
  })
}

test "a stored label with a space at an end blocks nothing" {
  older: Sql = """
    insert into print_run (name, card_backs) values ('first', 'blue' || chr(160));
    insert into content values (1, chr(160) || 'elf', 'card', 'original', 1),
      (1, 'dragon', 'card', 'original' || chr(160), 1)
    """
  test_db.run(main.main, Migrations.steps, inserts: [older], () => {
    expect enter_run("reprint", "Blue", [content_json("elf"), content_json("dragon")]).status()
      == 201
  })
}

test "of two runs that look alike and are entered at once, one is saved" {
  with_server(() => {
    (backs, piece, design) =
      each(("Red", "elf", "foil"), ("red", "Elf", "foil"), ("red", "elf", "Foil"))
    replies = tasks.map_index(2, at => {
      if at == 0 {
        enter_run("one", "red", [content_json("elf", design: "foil")])
      } else {
        enter_run("other", backs, [content_json(piece, :card, design)])
      }
    })

    expect replies.count(reply => reply.status() == 201) == 1
    expect replies.any(reply => is_refused(reply, 409, "looks_alike"))
    expect manager().get("/runs").int_at("items.size") == 1
  })
}

// Most labels have no slip, so that many runs have just one.
fn draw_label(edit rng: random.Rng, is_older: Bool) -> Typed {
  slip_count: Size = if rng.below(3) == 0 { 1 + rng.below(3) } else { 0 }
  Typed {
    meant: Meant.all[rng.below(Meant.all.size)],
    slips: List.filled_by(slip_count, _ => Slip.all[rng.below(Slip.all.size)]),
    ends_in_space: is_older and rng.below(3) == 0,
  }
}

fn draw_run(edit rng: random.Rng, is_older: Bool) -> TypedRun {
  cards = List.filled_by(1 + rng.below(2), _ => {
    TypedCard { name: draw_label(edit rng, is_older), design: draw_label(edit rng, is_older) }
  })

  TypedRun { backs: draw_label(edit rng, is_older), cards }
}

// Saves a run without the server, as an older build would have.
fn insert_older(id: Int, run: TypedRun) {
  name = "older {id}"
  with db.Pool = db.new_pool(), db.Db = test_db.of_scene() {
    db.transaction(tx => {
      tx.execute(db.unchecked("insert into print_run values ({id}, {name}, {run.backs.text()})"))
      for card in run.cards {
        (piece, design) = (card.name.text(), card.design.text())
        tx.execute(db.unchecked("insert into content values ({id}, {piece}, 'card', {design}, 1)"))
      }
    })
  }
}

// Enters a run, and compares the reply with the model's. Returns its id if it's saved.
fn enter_typed(name: Str, run: TypedRun, stored: [TypedRun]) -> Int? {
  cards = run.cards.map(card => content_json(card.name.text(), design: card.design.text()))
  reply = enter_run(name, run.backs.text(), cards)
  clashes = run.clashes(stored)
  if run.lists_a_card_twice() {
    expect is_refused(reply, 400, "listed_twice")
  } else if clashes.is_empty() {
    expect reply.status() == 201
    return reply.int_at("id")
  } else {
    expect is_refused(reply, 409, "looks_alike")
    message = reply.text_at("error")
    expect clashes.any(clash => {
      message.starts_with("the {clash.what} \"{clash.typed}\"")
        and message.contains("like \"{clash.other}\"")
    })
  }

  none
}

test "a run is refused just when it would bring in a second way to type a label" (seed: u64) {
  set_time_limit(5m)
  with_server(() => {
    var rng = random.new(seed), stored = Map<Int, TypedRun>()
    for id in 1_000..1_000 + rng.below(5) {
      run = draw_run(edit rng, is_older: true)
      if run.lists_a_card_twice() { continue }
      insert_older(id, run)
      stored[id] = run
    }

    for step in 0..30 {
      run = draw_run(edit rng, is_older: false)
      if enter_typed("run {step}", run, stored.values()) is some(id) { stored[id] = run }
      if rng.below(4) == 0 and rng.choice(stored.keys()) is some(id) {
        expect manager().delete("/runs/{id}").status() == 204
        _ = stored.swap_remove(id)
      }
    }

    expect manager().get("/runs").int_at("items.size") == stored.size
  })
}
