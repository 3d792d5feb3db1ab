test "adding spaces to any margin leaves the others as they were" {
  var margins = MarginStore.new()
  first = margins.add("\t")
  longer = margins.extend(first, " ")
  expect margins.text == "\t "

  other = margins.extend(first, "\t")
  expect margins.get(first) == "\t" and margins.get(longer) == "\t "
  expect margins.get(other) == "\t\t"
}
