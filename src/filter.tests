test "removing a checksum from the filter leaves the others in its slot" {
  var filter = Filter.of([1, 2])
  filter.remove(1)
  expect filter.may_have(2)
  filter.remove(2)
  expect not filter.may_have(2)
}
