fn day_at(timestamp: Str) -> Text {
  "{day_of(time.parse(timestamp) else panic("that's a time"))}"
}

expect day_at("2027-03-05T22:59:59Z") == "2027-03-05"
expect day_at("2027-03-05T23:00:00Z") == "2027-03-06"
expect day_at("2027-07-05T22:00:00Z") == "2027-07-06"
