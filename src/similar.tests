fn hosting(value: Value?) -> Details {
  Details { name: "Hosting", kind: "saas", counterparty: "Émile SA", value }
}

test "a deal has to pass every filter that's given" {
  expect Similar {}.includes(hosting(none))
  expect Similar { kind: "saas", counterparty: " éMILE sa" }.includes(hosting(none))
  expect not Similar { kind: "nda", counterparty: "Émile SA" }.includes(hosting(none))
  expect not Similar { kind: "saas", counterparty: "Acme" }.includes(hosting(none))
}

test "a range of values includes its ends, and no deal without a value" {
  expect Similar { min_value: 100, max_value: 100 }.includes(hosting(100))
  expect not Similar { min_value: 101 }.includes(hosting(100))
  expect not Similar { max_value: 99 }.includes(hosting(100))
  expect not Similar { min_value: 0 }.includes(hosting(none))
}
