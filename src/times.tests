test clock {
  0       => "00:00:00"
  18_309  => "01:01:01"
  450_000 => "25:00:00"
}

test exact {
  0         => "00:00:00.0"
  18_309    => "01:01:01.8"
  1_800_001 => "100:00:00.2"
}
