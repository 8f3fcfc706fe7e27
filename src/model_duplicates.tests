// Compares which openings and corrections are refused as duplicates with what the plain model says.
import json
import random
import server/scenarios { wait }
import /test/bodies { deal_body }
import ./firm { Person, expect_duplicate, hire, with_firm }
import ./mirror { Mirror, Pick, counterparties }
import ./model { Matter }

const names: List<Text> = ["Web hosting", " WEB  HOST\u{ad}ING ", "Support"]

// Only an opening can bar Kim.
data Naming { is_by_pat: Bool, name: Pick, counterparty: Pick, bars_kim: Bool = false }

// Opens a deal, or corrects the one at `at`.
fn Mirror.save(edit self, at: Int?, naming: Naming, kim: Person) {
  client = if naming.is_by_pat { copy @pat.client } else { copy @root }
  seen = @matters.filter(one => not (naming.is_by_pat and @barred.has(one.id)))
  was = at.map(index => copy @matters[index])
  (name, counterparty) = (names[naming.name], counterparties[naming.counterparty])
  wanted = Matter { ..(was else Matter { kind: "saas" }), name, counterparty }

  wait(1ms)  // so that it's plain which deal is newer
  (method, path) = if was is none { ("POST", "/deals") } else { ("PUT", "/deals/{wanted.id}") }
  has_bars = was is none and naming.bars_kim
  barred: List<Text>? = if has_bars { [kim.id] } else { none }
  reply = client.call(method, path, deal_body(name, counterparty, barred: barred))

  if naming.is_by_pat and @barred.has(wanted.id) {
    expect reply.status() == 404
  } else if model.duplicated(seen, was, wanted) is some(original) {
    expect_duplicate(reply, original, has_bars)
  } else if at is some(index) {
    expect reply.status() == 200
    @matters[index] = wanted
  } else {
    expect reply.status() == 201
    expect kim.client.get("/deals/{reply.text_at("id")}").status()
      == if has_bars { 404 } else { 200 }
    @matters.push(Matter { ..wanted, id: reply.text_at("id") })
  }
}

type NamingStep = open(Naming) | correct(Naming) | sign | abandon | resume | bar | lift | crash

// Each step names a deal by number, though an opening and a crash don't use it.
fn compare_duplicates(steps: [(u8, NamingStep)]) {
  with_firm(root => {
    var both = Mirror(root)
    kim = hire(root, "kim")
    both.save(none, Naming { is_by_pat: false, name: 0, counterparty: 0 }, kim)
    for (number, step) in steps {
      at = Int(number) % both.matters.size
      match step {
        :open(naming) => both.save(none, naming, kim)
        :correct(naming) => both.save(at, naming, kim)
        :sign => both.apply(at, :settle_and_sign)
        :abandon => both.apply(at, :abandon)
        :resume => both.apply(at, :resume)
        :bar => both.apply(at, :bar)
        :lift => both.apply(at, :lift)
        :crash => both.apply(at, :crash)
      }

      expect root.get("/deals?limit=200").json_at("deals")
        == json.encode(both.matters.reversed().map(one => one.summary()))
    }
  })
}

type NamingSteps = List<(u8, NamingStep)> where it.size <= 40

test "duplicates are refused just as the model says" (steps: NamingSteps) with scenarios {
  set_time_limit(5m)
  compare_duplicates(steps)
}

// A short run seldom has several copies of a deal, with only the oldest of them barred.
test "duplicates are refused just as the model says over 600 steps" with scenarios {
  set_time_limit(5m)
  var rng = random.new(1)
  compare_duplicates(List.filled_by(600, _ => {
    naming = Naming {
      is_by_pat: rng.below(2) == 0,
      name: rng.below(3),
      counterparty: rng.below(3),
      bars_kim: rng.below(2) == 0,
    }

    steps: List<NamingStep> = [
      :open(naming),
      :open(naming),
      :correct(naming),
      :correct(naming),
      :sign,
      :abandon,
      :abandon,
      :resume,
      :bar,
      :lift,
    ]
    (u8(rng.below(256)), steps[rng.below(steps.size)])
  }))
}
