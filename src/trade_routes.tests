import server/scenarios
import ./firm { hire, negotiate, with_firm }

with scenarios

test "a lawyer sees what was traded in the deals that they may see" {
  with_firm(root => {
    lee = hire(root, "lee")
    id = negotiate(
      root,
      [
        "ours cap=a law=a audit=a",
        "theirs cap=d law=d audit=d",
        "ours cap=d law=a audit=a",
        "theirs cap=d law=a audit=a",
      ],
      "sign",
    )

    expect lee.client.get("/trades").int_at("trades.size") == 2
    expect lee.client.get("/trades?limit=1").int_at("trades.size") == 1
    expect lee.client.get("/trades?kind=saas&clause=law").json_at("trades")
      == `[{"we_conceded":"cap","they_conceded":"law","deals":1,"signed":1}]`
    expect lee.client.get("/trades?kind=nda").int_at("deals") == 0
    expect lee.client.get("/trades?clause=tax").status() == 404

    _ = root.put("/deals/{id}/bars/{lee.id}", "")
    expect lee.client.get("/trades").body == `{"similar":{},"deals":0,"trades":[]}`
  })
}

test "on our paper, a concession of theirs that we answer in the next draft is a trade" {
  with_firm(root => {
    lines = [
      "ours cap=a law=a",
      "theirs cap=d law=d",
      "ours cap=a law=a",
      "theirs cap=d law=a",
      "ours cap=d law=a",
    ]

    id = negotiate(root, lines, "sign")
    expect root.get("/trades").json_at("trades")
      == `[{"we_conceded":"cap","they_conceded":"law","deals":1,"signed":1}]`
    expect root.get("/deals/{id}/history").json_at("swaps")
      == `[{"round":3,"drafts":[4,5],"we_conceded":["cap"],"they_conceded":["law"]}]`
  })
}

test "a turn can be in two swaps, whose pair counts once" {
  with_firm(root => {
    id = negotiate(root, [
      "theirs cap=d law=d",
      "ours cap=a law=a",
      "theirs cap=d law=d",
      "ours cap=b law=a",
      "theirs cap=d law=c",
      "ours cap=c law=a",
    ])

    first = `{"round":3,"drafts":[4,5],"we_conceded":["cap"],"they_conceded":["law"]}`
    second = `{"round":3,"drafts":[5,6],"we_conceded":["cap"],"they_conceded":["law"]}`
    expect root.get("/deals/{id}/history").json_at("swaps") == "[{first},{second}]"
    expect root.get("/trades").json_at("trades")
      == `[{"we_conceded":"cap","they_conceded":"law","deals":1,"signed":0}]`
  })
}

test "a clause's trades are those in which either side conceded it, and the limit comes after" {
  with_firm(root => {
    (we_open, they_open) = ("ours cap=a law=a audit=a", "theirs cap=d law=d audit=d")
    for (we_answer, they_answer) in [
      ("ours cap=b law=a audit=a", "theirs cap=d law=c audit=d"),
      ("ours cap=a law=b audit=a", "theirs cap=c law=d audit=d"),
      ("ours cap=a law=a audit=b", "theirs cap=d law=c audit=d"),
    ] {
      _ = negotiate(root, [we_open, they_open, we_answer, they_answer])
    }

    cap_for_law = `{"we_conceded":"cap","they_conceded":"law","deals":1,"signed":0}`
    law_for_cap = `{"we_conceded":"law","they_conceded":"cap","deals":1,"signed":0}`
    expect root.get("/trades?clause=cap").json_at("trades") == "[{cap_for_law},{law_for_cap}]"
    expect root.get("/trades?clause=cap&limit=1").json_at("trades") == "[{cap_for_law}]"
  })
}
