import tasks
import server/scenarios { anonymous, wait }
import /test/bodies { deal_body }
import ./firm { hire, log_in, open_deal, post_draft, with_firm, with_server }

with scenarios

test "a colleague can read a deal and correct its details" {
  with_server(() => {
    root = log_in("root")
    lee = hire(root, "lee").client
    id = open_deal(root, "Hosting")
    expect lee.get("/deals/{id}").text_at("status") == "open"
    expect anonymous().get("/deals/{id}").status() == 401
    expect lee.get("/deals/other").status() == 404

    _ = lee.put("/deals/{id}", deal_body("Hosting", "Bolt", "nda"))
    expect root.get("/deals/{id}").text_at("counterparty") == "Bolt"
  })
}

test "a correction keeps the value that it leaves out, and null clears it" {
  with_firm(root => {
    id = root.post("/deals", deal_body("Hosting", "Acme", value: 500)).text_at("id")
    expect post_draft(root, id, 1, "ours cap=a").status() == 201

    (path, unvalued) = ("/deals/{id}", deal_body("Support", "Acme"))
    renamed = root.put(path, unvalued)
    expect renamed.status() == 200 and renamed.json_at("value") == "500"
    expect root.get("/clauses/cap/outcomes?min_value=500").int_at("totals.deals") == 1

    expect root.put(path, deal_body("Support", "Acme", value: 0)).json_at("value") == "0"
    expect root.put(path, unvalued).json_at("value") == "0"

    cleared = root.put(path, deal_body("Support", "Acme", value: some(none)))
    expect cleared.json_at("value") == "null"
    expect root.get("/clauses/cap/outcomes?min_value=0").int_at("totals.deals") == 0
  })
}

test "a correction with no value doesn't undo one that sets it at the same moment" {
  with_firm(root => {
    (lawyers, id) = ([root, hire(root, "lee").client], open_deal(root, "Hosting"))
    forms = [deal_body("Hosting", "Acme", value: 7), deal_body("A", "B", "nda")]
    statuses = simulate(only: [], () => {
      tasks.map_index(2, i => lawyers[i].put("/deals/{id}", forms[i]).status())
    })

    expect statuses == [200, 200] and root.get("/deals/{id}").int_at("value") == 7
  })
}

test "bad details are refused" {
  with_server(() => {
    root = log_in("root")
    expect root.post("/deals", deal_body("A", kind: "SaaS")).status() == 400
    expect root.post("/deals", deal_body(" ")).status() == 400
    negative = root.post("/deals", deal_body("A", value: -1))
    expect negative.text_at("field") == "value"
  })
}

test "deals are listed newest first, in pages" {
  with_server(() => {
    root = log_in("root")
    for name in ["A", "B", "C"] {
      _ = open_deal(root, name)
      wait(1s)
    }

    first = root.get("/deals?limit=2")
    expect first.text_at("deals.0.name") == "C" and first.text_at("deals.1.name") == "B"
    second = root.get("/deals?limit=1&before={first.text_at("next")}")
    expect second.text_at("deals.0.name") == "A" and second.json_at("next") == "null"
  })
}
