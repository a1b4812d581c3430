expect "{Weekend.parse("2027-03-06") else panic("a Saturday")}" == "2027-03-06"
expect Weekend.parse(each("1969-12-27", "2020-02-29", "9999-12-25")) is some(:saturday(_))
expect Weekend.parse("none") == :undated

expect Weekend.parse(each("2027-03-05", "2027-03-07", "2027-02-30", "2027-3-6", "None", "*"))
  is none
