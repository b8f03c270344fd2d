test "a guest is allowed their own kind and later ones, and unlisted kinds keep to themselves" {
  ranking = Ranking { kinds: ["single", "double", "suite"] }
  kinds: List<Text> = ["suite", "single", "studio", "double", "tent"]
  expect kinds.map(booked => kinds.filter(given => ranking.allows(booked, given)).join(" "))
    == ["suite", "suite single double", "studio", "suite double", "tent"]
  expect not kinds.any(kind => ranking.is_upgrade(kind, kind))
}
