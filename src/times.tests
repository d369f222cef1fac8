test clock {
  0       => "00:00:00"
  18_309  => "01:01:01"
  450_000 => "25:00:00"
}

test exact {
  0         => "00:00:00.0"
  18_309    => "01:01:01.8"
  1_800_001 => "100:00:00.2"
}

test parse {
  "00:00:00"          => 0
  "01:01:01.8"        => 18_309
  "008:00:00.0"       => 144_000
  "999999999:59:59.8" => 17_999_999_999_999
}

test "anything else isn't a time" {
  text = each(
    "",
    "8:00:00",
    "0000000008:00:00",
    "08:00",
    "08:00:00:00",
    "08:0:00",
    "08:000:00",
    "08:00:0",
    "08:00:000",
    "08:60:00",
    "08:00:60",
    "08:00:00.",
    "08:00:00.1",
    "08:00:00.9",
    "08:00:00.20",
    "08:00:00.2.2",
    "+8:00:00",
    "08:-1:00",
    "1_0:00:00",
    "08:00:00,2",
  )

  expect parse(text) is none
}

type Time = Int where 0 <= it < 1_000_000_000 * ticks.per_hour

test "a time reads back as it was printed" (time: Time) { expect parse(exact(time)) == time }
