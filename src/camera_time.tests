expect parse("1970-01-01T00:00:01") == 1000
expect parse("1970:01:02 00:00:00.25") == 86_400_250
expect format(-1) == "1969-12-31T23:59:59.999"

test "a timestamp that's partial, impossible or in a zone is refused" {
  text = each(
    "",
    "2027-03-01T10:00",
    "2027-02-30T10:00:00",
    "0000:00:00 00:00:00",
    "2027-03-01T10:00:00Z",
    "2027-03-01T10:00:00.5+01:00",
    "2027-03-0éT10:00:00",
  )
  expect parse(text) is none
}

test "a timestamp reads back" (taken: Instant) { expect parse(format(taken)) == taken }
