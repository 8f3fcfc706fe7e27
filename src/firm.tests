// Helpers for the scenes, which run the real server on a simulated network, disk and clock.
import json
import server/scenarios { Reply, TestClient, anonymous, as_user }
import ./main as server

pub fn with_server(scene: fn()) {
  scenarios.run(server.main, settings: ["ADMIN_NAME=root", "ADMIN_PASSWORD=root password"], scene)
}

pub fn log_in(name: Str) -> TestClient {
  login = json.object().put("name", name).put("password", "{name} password").finish()
  as_user(name).with_login(anonymous().post("/login", login))
}

data PositionForm is json.Json { id: Text, grade: Text }

// Saves a clause whose first position is preferred, and whose last is unacceptable.
pub fn put_clause(partner: TestClient, id: Str, position_ids: [Str]) -> Reply {
  positions = List.filled_by(position_ids.size, rank => {
    is_last = rank == position_ids.size - 1
    grade = if rank == 0 { "preferred" } else if is_last { "unacceptable" } else { "acceptable" }
    PositionForm { id: position_ids[rank], grade }
  })

  partner.put("/clauses/{id}", json.object().put("title", id).put("positions", positions).finish())
}
