import json

test "a number has one spelling" {
  expect Number.parse(each("45", "045.0", "+4.5e1"))?.text == "45"
  expect Number.parse(each("0", "-0", "-0.0"))?.text == "0"
}

test "other words aren't numbers" {
  expect Number.parse(each("", "nan", "inf", "1e999", "4,5", "0x10", "12kn")) is none
  expect Number.parse([0xff]) is none
}

test "no float is rounded, and each is valid JSON" (float: F64) {
  if float.is_finite() {
    number = Number.parse("{float}") else panic("a finite float is a number")
    expect json.decode<F64>(number.text) == float
  }
}
