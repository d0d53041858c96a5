test "ordinary rows are skimmed, whatever their line endings and quotes" {
  name = each("Elm", `"Times Sq (N,Q)"`, "Broadway & West 122 Street (uptown)")
  line = "2026-01-05,17,{name},{name},{each(0, 9999)}{each("\n", "\r\n")}"
  var scanner = Scanner(true)
  scanner.add(line)
  text = line.repeat(20)
  skimmed = skim(text, scanner.date_field, scanner.stations, 0, edit scanner.parts[0])
  expect text.size - skimmed <= skim_bytes
}
