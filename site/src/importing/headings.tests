fn read_line(line: Str) -> Headings { read(line.split(',').list().map(cell => Text(cell))) }

test "headings are read in any order, language, capitals and spacing" {
  headings = read_line("ÞORSKUR  Gutted,Notes, landed ,blue\u{a0}ling\nwhole,,Trip,Whole kg,Notes,")
  expect headings.columns.keys() == [:weight(:cod, :gutted), :landed, :weight(:blue_ling, :whole)]
  expect headings.columns.values() == [0, 2, 3] and headings.faults.is_empty()
  expect headings.left_out
    == ["Notes", "no. 5 (no heading)", "Trip", "Whole kg", "Notes", "no. 9 (no heading)"]
}

test "every species goes by both its names" {
  for species in Species.all {
    expect column_named("{species.label} whole") == :weight(species, :whole)
    expect column_named("{species.icelandic} gutted") == :weight(species, :gutted)
  }
}

test "Species makes it a row per species only beside Gutted kg or Whole kg" {
  expect read_line("Landed,Species,Whole kg,Cod whole,Trip").left_out == ["Cod whole"]
  expect read_line("Landed,Species,Cod whole").left_out == ["Species"]
}

test "a heading that's missing, given twice or only a species' name is a fault" {
  for (line, fault) in [
    ("Ground,Cod whole", "The heading Landed is missing."),
    ("Landed,Ground", "A weight's heading is missing, such as Cod gutted or Tusk whole."),
    ("Landed,Species", "A weight's heading is missing, such as Gutted kg or Whole kg."),
    ("Landed,Gutted kg", "The heading Species is missing."),
    ("Landed,Cod,Tusk whole", "“Cod” is only a species' name. Write Cod gutted or Cod whole."),
    (
      "Landed,Species,Whole kg,ýsa",
      "“ýsa” is only a species' name. Write Haddock gutted or Haddock whole.",
    ),
    ("Landed,Cod whole,LANDED", "The heading “Landed” is given twice."),
    (
      "Landed,Cod whole,Þorskur whole",
      "The heading “Cod whole” is given twice, the second time as “Þorskur whole”.",
    ),
  ] {
    expect read_line(line).faults == [fault]
  }
}
