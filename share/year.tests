test "a year is read with its era on either side, or with none" {
  expect Year.read(each("AD 120", "120 ad", "120", " 120 CE "))?.number == 120
  expect Year.read(each("55 BC", "bc55", "55 BCE"))?.number == -55
}

test "anything that might mean something else is refused" {
  expect Year.read(each("", "AD", "0", "0 BC", "-55", "AD 5 BC", "1.5", "120-130", "1 20")) is none
  expect Year.read("99999999999999999999999") is none
}

test "a year is read back as it's written" (year: Year) { expect Year.read("{year}") == year }

expect "{Year { number: -1 }}, {Year { number: 1 }}" == "1 BC, AD 1"
