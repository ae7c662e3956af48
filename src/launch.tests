fn read(text: Str) -> Pig {
  parse(text, Axis.of([60_000_000, 7_200_000_000]) else panic("they increase"))
}

fn why(text: Str) -> Text {
  _ = read(text) catch e { return e.message.trim_prefix("--pig {text}: ") }
  "accepted"
}

expect read("60") == Pig { launch: 60_000_000, slip: 500, drive: 500 }
expect read("60,drive=10000").drive == 1_000_000
expect read("2h,drive=0") == Pig { launch: 7_200_000_000, slip: 500, drive: 0 }

expect read("1h30m, drive=2.5%, slip=99.99")
  == Pig { launch: 5_400_000_000, slip: 9999, drive: 250 }

test "a time may be written as reports print it" {
  expect read("1:30:00,slip=0") == Pig { launch: 5_400_000_000, slip: 0 }
  expect read(each("0:01:59", "00:01:59")).launch == 119_000_000
  expect parse_time("277777:46:40") == 1_000_000_000_000_000
}

test "a time that reports wouldn't print isn't guessed at" {
  misshapen = ["1:30", "1:00:00:00", "1:5:00", "1:00:005", ":30:00", "1:00:00.5", "1: 5:00"]
  out_of_range = ["0:60:00", "1:00:60", "-0:30:00", "277777:46:41", "9223372036854775807:00:00"]
  for text in misshapen { expect parse_time(text) is none }
  for text in out_of_range { expect parse_time(text) is none }
}

test "a pig that can't be launched is refused" {
  expect why(each("", "soon", "nan", "-5", "1e99")) == "expected a time, such as 90s or 1h30m"
  expect why(each("59.9", "2h1s")) == "the simulation only runs from 60 s to 7200 s"
  expect why("1h,slip={each("100", "-1", "", "5.555")}")
    == "slip is a percentage from 0 to 99.99, with two decimals at most"
  expect why("1h,drive={each("-1", "10000.01", "0.004")}")
    == "drive is a percentage from 0 to 10000, with two decimals at most"
  expect why(each("1h,", "1h,mass=3", "1h,slip=1,slip=2", "1h,drive=1,drive=2"))
    .starts_with("only slip=PERCENT and")
}
