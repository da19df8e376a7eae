fn shown(text: Str) -> List<Text> {
  read(text).map(line => match line.row {
    :cells(cells) => "{line.number}: {cells.join("|")}"
    :broken(kind) => "{line.number}: {kind.name}"
  })
}

test "any of the three separators will do, with any line ending" {
  (mark, ending) = (each(",", ";", "\t"), each("\n", "\r\n", "\r"))
  text = "\u{feff}\"Landed\"|Cod whole|Notes\n\n1.1.2027|700|\n \n||\n"
  expect shown(text.replace("|", mark).replace("\n", ending))
    == ["1: Landed|Cod whole|Notes", "3: 1.1.2027|700|", "5: ||"]
}

test "commas in a heading or a weight don't make them the separator" {
  expect shown("Landed;Cod whole;Wind, sea, sky, ice\n1.1.2027;4,200;a, b, c")
    == ["1: Landed|Cod whole|Wind, sea, sky, ice", "2: 1.1.2027|4,200|a, b, c"]
  expect shown("Date;Fish") == ["1: Date|Fish"] and shown("").is_empty()
}

test "quotes keep a cell together, and a stray one is just text" {
  expect shown("Landed,Notes\n1, \"4,200\"\n2,\"two\nlines\"\n3,12\" hooks")
    == ["1: Landed|Notes", "2: 1|4,200", "3: 2|two\nlines", "5: 3|12\" hooks"]
}

test "a quote that isn't closed breaks just its own line" {
  expect shown("Landed,Notes\n1,\"rough\n2,calm\n3,calm")
    == ["1: Landed|Notes", "2: unclosed_quote", "3: 2|calm", "4: 3|calm"]
}

test "a file that isn't UTF-8 is Latin-1" {
  expect text_of("Kolluáll".bytes) == "Kolluáll"
  expect text_of([0xde, 'o', 'r', 's', 'k', 'u', 'r', ' ', 0xfd, 0xf0]) == "Þorskur ýð"
}

test "a cell of two lines may hold one separator fewer than a whole row has" {
  expect shown("Landed,Ground,Notes\n1,Deep,\"a,\nb\"\n2,Deep,\"a, b, c\"")
    == ["1: Landed|Ground|Notes", "2: 1|Deep|a,\nb", "4: 2|Deep|a, b, c"]
  expect shown("Landed,Ground,Notes\n1,Deep,\"a,\nb,\"\"c\"\"\"")[1] == "2: unclosed_quote"
}

test "a quote that isn't closed is found among the headings, and after a cell of two lines" {
  expect shown("\nLanded,\"Notes\n1,\"\n")[0] == "2: unclosed_quote"
  expect shown("Landed,Ground,Notes\n1,\"Deep\nwater\",\"\n2,Bank,\"\n\n3,Bank,calm")
    == ["1: Landed|Ground|Notes", "3: unclosed_quote", "4: unclosed_quote", "6: 3|Bank|calm"]
}

test "the lines after such a quote keep their numbers, with any line ending" {
  text = "Landed,Notes\n\n1,\"\n\n2,\"\n3,calm\n".replace("\n", each("\n", "\r\n", "\r", "\r\r\n"))
  expect shown(text) == ["1: Landed|Notes", "3: unclosed_quote", "5: unclosed_quote", "6: 3|calm"]
}

test "a fault within one line is the CSV reader's to find, and spoils no later row" {
  expect shown("Landed,Notes\n1,\"12\"\"\" hooks\n2,a\rb\n3,\"wind,\"calm\n4,\"calm\" later") == [
    "1: Landed|Notes",
    "2: text_after_quote",
    "3: bare_cr",
    "4: text_after_quote",
    `5: 4|"calm" later`,
  ]
  expect shown("Landed,Ground,Notes\n1,\"Deep\nwater\",\"12\"\"\" hooks\n2,Bank,calm")[1..]
    == ["2: text_after_quote", "3: bare_quote", "4: 2|Bank|calm"]
}
