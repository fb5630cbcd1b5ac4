test "a pupil number has only the digits 0 to 9" {
  expect is_valid("0123456789")
  expect not is_valid(each("1O1", "-1", "+1", "1.0", "٣"))
}

expect key_of("007") == key_of("7")
expect key_of("000") < key_of("9") < key_of("10") < key_of("99999999999999999999999")
