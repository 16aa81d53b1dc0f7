test "a catalog is read from JSON" {
  catalog = json.decode<Catalog>(`{"plans":[{"name":"basic","cents":900,"days":30}]}`)
  expect catalog.find("basic") == Plan { name: "basic", cents: 900, days: 30, trial_days: 0 }
  expect catalog.find("premium") is none
}

test "a plan that makes no sense is refused" {
  plans = each(
    `{"name":"basic","cents":-1,"days":30}`,
    `{"name":"basic","cents":900,"days":0}`,
    `{"name":"","cents":900,"days":30}`,
    `{"name":"basic","cents":900,"days":30},{"name":"basic","cents":100,"days":30}`,
  )
  expect json.try_decode<Catalog>("\{\"plans\":[{plans}]\}") is none
}
