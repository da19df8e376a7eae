import ../rules/helpers { trip }

test "every species keeps its own weights on the way to a row and back" {
  var made = trip("2026-10-01", "Deep")
  for i, species in Species.all {
    made.set_landed(species, Landed { gutted: i, whole: 100 + i })
  }

  expect row_for(1, made).trip() == made
  for i, species in Species.all {
    shown = fields.values(row_for(1, made)).first_where(it => it.name == field_for(species, :whole))
    expect shown?.text == "{100 + i}"
    expect read_field(field_for(species, :gutted)) == (species, Condition.gutted)
  }
}
