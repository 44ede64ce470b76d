const line = """
  \{"product": "cola", "old_items": 3, "infeed_ms": 10, "machines": [
    \{"name": "filler", "cycle_ms": 10, "limits": \{"ml": \{"min": 250, "max": 1000.5}}},
    \{"name": "packer", "cycle_ms": 10}
  ]}
  """

fn problems_with(settings: Str) -> List<Text> {
  recipe = Recipe { product: "tea", settings: json.decode<Map<Name, Settings>>(settings) }
  _ = check(json.decode<Layout>(line), recipe) catch Misfit(misfit) { return misfit.problems }
  []
}

test "a setting may be at either limit" {
  expect problems_with(each(`{"filler": {"ml": 250}}`, `{"filler": {"ml": 1000.5}}`)) == []
}

test "a setting just outside a limit is refused" {
  expect problems_with(`{"filler": {"ml": 249.999999}}`)
    == ["filler: ml is 249.999999, but must be 250 to 1000.5"]
  expect problems_with(`{"filler": {"ml": 1000.500001}}`)
    == ["filler: ml is 1000.500001, but must be 250 to 1000.5"]
}

test "every problem is listed" {
  expect problems_with(`{"filer": {"ml": 500}, "packer": {"rows": 4}}`) == [
    "filler: ml is missing",
    "packer: rows isn't one of its settings",
    "filer: the line has no such machine",
  ]
}
