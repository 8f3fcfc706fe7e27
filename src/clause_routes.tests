import json
import tasks
import server/scenarios { Reply, TestClient, anonymous, kill, start }
import /test/bodies { PositionBody, clause_body }
import ./firm { hire, log_in, put_clause, with_server }

with scenarios

test "a clause can be revised, but keeps its positions, even after a crash" {
  with_server(() => {
    root = log_in("root")
    expect put_clause(anonymous(), "cap", ["1x", "none"]).status() == 401
    expect put_clause(root, "cap", ["1x", "none"]).status() == 201

    kill()
    start([])
    expect put_clause(root, "cap", ["1x", "2x"]).text_at("error") == "position_dropped"
    revised = put_clause(root, "cap", ["1x", "2x", "none"])
    expect revised.status() == 200 and revised.text_at("positions.1.id") == "2x"
  })
}

fn send_cap(partner: TestClient, positions: List<PositionBody>) -> Reply {
  partner.put("/clauses/cap", clause_body("Cap", positions))
}

fn wordings(clause: Reply) -> List<Text> {
  json.parse(clause.body).at("positions").items().map(position => position.at("wording").text())
}

test "a revision keeps the wording that it leaves out, wherever a position moves" {
  with_server(() => {
    root = log_in("root")
    saved = send_cap(root, [
      PositionBody { id: "1x", grade: "preferred", wording: "One year" },
      PositionBody { id: "2x", wording: "Two years" },
      PositionBody { id: "3x", wording: "Three years" },
    ])

    expect saved.status() == 201

    var positions: List<PositionBody> = [
      PositionBody { id: "1x", grade: "preferred" },
      PositionBody { id: "3x" },
      PositionBody { id: "2x" },
      PositionBody { id: "none", grade: "unacceptable" },
    ]
    reordered = send_cap(root, positions)
    expect reordered.status() == 200 and root.get("/clauses/cap").body == reordered.body
    expect wordings(reordered) == ["One year", "Three years", "Two years", ""]

    positions[1].wording = ""
    positions[2].wording = "24 months"
    expect wordings(send_cap(root, positions)) == ["One year", "", "24 months", ""]
    kill()
    start([])
    expect wordings(root.get("/clauses/cap")) == ["One year", "", "24 months", ""]
  })
}

test "two partners who each reword a position at once both have their wording saved" {
  with_server(() => {
    root = log_in("root")
    partners = [root, hire(root, "pat", "partner").client]
    _ = send_cap(root, [
      PositionBody { id: "1x", wording: "Old" },
      PositionBody { id: "2x", wording: "Old" },
    ])
    _ = simulate(only: [], () => tasks.map_index(2, i => {
      var positions: List<PositionBody> = [PositionBody { id: "1x" }, PositionBody { id: "2x" }]
      positions[i].wording = "New {i}"
      send_cap(partners[i], positions)
    }))

    expect wordings(root.get("/clauses/cap")) == ["New 0", "New 1"]
  })
}

type Pick = Int where 0 <= it <= 2

// Puts a position first, adding it if it's new, and sends some of the positions' wordings.
data Edit { first: Pick, wordings: [Pick?; 3] }
type Edits = List<Edit> where it.size <= 10

const texts: List<Text> = ["", "One year", "Two years"]

test "each position has the last wording that was sent for it" (revisions: Edits) {
  with_server(() => {
    root = log_in("root")
    var order = List<Pick>(), last_sent: [Pick; 3] = [0; 3]
    for revision in revisions {
      order.retain(position => position != revision.first)
      order.insert(0, revision.first)
      for position in order {
        if revision.wordings[position] is some(pick) { last_sent[position] = pick }
      }

      reply = send_cap(root, order.map(position => {
        PositionBody {
          id: "p{position}",
          wording: revision.wordings[position].map(pick => texts[pick]),
        }
      }))

      expect wordings(reply) == order.map(position => texts[last_sent[position]])
      expect root.get("/clauses/cap").body == reply.body
    }
  })
}

test "a list that's empty or repeats a position is refused" {
  with_server(() => {
    root = log_in("root")
    expect put_clause(root, "cap", []).status() == 400
    expect put_clause(root, "cap", ["1x", "1x"]).text_at("field") == "positions"
  })
}

test "a list that's out of order, or whose wording is null or too long, is refused" {
  with_server(() => {
    root = log_in("root")
    unranked =
      send_cap(root, [PositionBody { id: "2x" }, PositionBody { id: "1x", grade: "preferred" }])
    expect unranked.text_at("field") == "positions"
    expect unranked.contains("1 to 50 positions with different ids, in order from preferred")

    null = `{"title":"Cap","positions":[{"id":"1x","grade":"preferred","wording":null}]}`
    expect root.put("/clauses/cap", null).status() == 400
    expect send_cap(root, [PositionBody { id: "1x", wording: "a".repeat(2_001) }]).status() == 400
  })
}

test "every lawyer can read the playbook, and strangers can't" {
  with_server(() => {
    root = log_in("root")
    lee = hire(root, "lee").client
    _ = put_clause(root, "law", ["ours", "theirs"])
    _ = put_clause(root, "cap", ["1x", "2x", "none"])

    expect lee.get("/clauses").text_at("clauses.1.id") == "law"
    expect lee.get("/clauses/cap").text_at("positions.2.grade") == "unacceptable"
    expect lee.get("/clauses/audit").status() == 404
    expect anonymous().get("/clauses").status() == 401
  })
}

fn fill_playbook(partner: TestClient, clauses: Size) {
  for at in 0..clauses {
    expect put_clause(partner, "clause-{at}", ["a"]).status() == 201
  }
}

test "the playbook holds 500 clauses, which can still be revised" {
  with_server(() => {
    root = log_in("root")
    fill_playbook(root, 499)
    expect put_clause(root, "cap", ["1x"]).status() == 201

    refused = put_clause(root, "law", ["ours"])
    expect refused.status() == 409 and refused.text_at("error") == "too_many_clauses"
    expect root.get("/clauses").int_at("clauses.size") == 500
    expect put_clause(root, "cap", ["1x", "2x"]).status() == 200
  })
}

test "when several partners add a 500th clause at once, one of them does" {
  with_server(() => {
    root = log_in("root")
    partners = [root, hire(root, "pat", "partner").client, hire(root, "sam", "partner").client]
    fill_playbook(root, 499)
    statuses = simulate(only: [], () => {
      tasks.map_index(3, i => put_clause(partners[i], "new-{i}", ["a"]).status())
    })

    expect statuses.sorted() == [201, 409, 409]
    expect root.get("/clauses").int_at("clauses.size") == 500
  })
}
