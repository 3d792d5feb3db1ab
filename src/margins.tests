test "adding spaces to any margin leaves the others as they were" {
  var margins = Margins.new()
  first = margins.add(Margin {}, "\t")
  longer = margins.add(first, " ")
  expect margins.text == "\t "

  other = margins.add(first, "\t")
  expect margins.get(first) == "\t" and margins.get(longer) == "\t "
  expect margins.get(other) == "\t\t"
}
