test "a file's name says which house it is, so no two share one" (address: Address) {
  expect Address.of_file(address.file_name()) == address
  expect Address.of_file("{address.file_name()}.damaged-1") is none
}
