fn pig_of(text: Str) -> Pig {
  parse_pig(text, Axis.of([60_000_000, 7_200_000_000]) else panic("they increase"))
}

fn why(text: Str) -> Text {
  _ = pig_of(text) catch e { return e.message.trim_prefix("--pig {text}: ") }
  "accepted"
}

expect pig_of("60") == Pig { launch: 60_000_000, slip: 500, drive: 500 }
expect pig_of("60,drive=10000").drive == 1_000_000
expect pig_of("2h,drive=0") == Pig { launch: 7_200_000_000, slip: 500, drive: 0 }

expect pig_of("1h30m, drive=2.5%, slip=99.99")
  == Pig { launch: 5_400_000_000, slip: 9999, drive: 250 }

test "a time may be written as reports print it" {
  expect pig_of("1:30:00,slip=0") == Pig { launch: 5_400_000_000, slip: 0 }
  expect pig_of(each("0:01:59", "00:01:59")).launch == 119_000_000
  expect to_time("277777:46:40") == 1_000_000_000_000_000
}

test "a time that reports wouldn't print isn't guessed at" {
  misshapen = ["1:30", "1:00:00:00", "1:5:00", "1:00:005", ":30:00", "1:00:00.5", "1: 5:00"]
  out_of_range = ["0:60:00", "1:00:60", "-0:30:00", "277777:46:41", "9223372036854775807:00:00"]
  for text in misshapen { expect to_time(text) is none }
  for text in out_of_range { expect to_time(text) is none }
}

test "a pig that can't be launched is refused" {
  expect why(each("", "soon", "nan", "-5", "1e99")) == "expected a time, such as 90s or 1h30m"
  expect why(each("59.9", "2h1s")) == "the simulation only runs from 60 s to 7200 s"
  expect why("1h,slip={each("100", "-1", "", "5.555")}")
    == "slip is a percentage from 0 to 99.99, with two decimals at most"
  expect why("1h,drive={each("-1", "10000.01", "0.004")}")
    == "drive is a percentage from 0 to 10000, with two decimals at most"
  expect why(each("1h,", "1h,mass=3", "1h,slip=1,slip=2", "1h,drive=1,drive=2"))
    .starts_with("only slip=PERCENT and")
}

fn plan_of(text: Str) -> Plan {
  parse_plan(text, Axis.of([60_000_000, 7_200_000_000]) else panic("they increase"))
}

fn why_not(text: Str) -> Text {
  _ = plan_of(text) catch e { return e.message.trim_prefix("--plan {text}: ") }
  "accepted"
}

test "a plan has a pig's defaults, and a gap of 100 m" {
  expect plan_of("60,until=2h,every=0:01:30")
    == Plan { first: pig_of("60"), until: 7_200_000_000, step: 90_000_000, gap: 100_000 }
}

test "a plan's settings come in any order" {
  expect plan_of("1:00:00, gap=2.5,drive=7%,every=0.25,slip=1,until=1:00:01")
    == Plan { first: pig_of("1h,slip=1,drive=7"), until: 3_601_000_000, step: 250_000, gap: 2500 }
}

test "a plan goes up to its limits, once it's rounded" {
  expect plan_of("60,until=60,every=0.0000006").step == 1
  expect plan_of("60,until=2h,every=1e9").trial_count() == 1
  expect plan_of("60,until={each("5059.5", "5059.999999")},every=0.5").trial_count() == 10_000
  expect plan_of("60,until=60,every=1,gap=0.9996").gap == 1000
  expect plan_of("60,until=60,every=1,gap=100000000.0004").gap == 100_000_000_000
}

test "a plan with a missing, repeated or unknown setting is refused" {
  expect why_not("60,every=1") == "until=TIME is missing"
  expect why_not("60,until=90") == "every=TIME is missing"
  for text in ["", "until=90,every=1", "60,until=,every=1"] {
    expect why_not(text) == "expected a time, such as 90s or 1h30m"
  }

  extra = each("until=90", "every=1", "slip=1", "drive=1", "gap=1", "mass=3", "gap", "90", "")
  expect why_not("60,until=90,every=1,slip=1,drive=1,gap=1,{extra}").starts_with("only until=, ")
}

test "a plan that's out of range is refused" {
  for text in ["59.9,until=90,every=1", "60,until=2:00:01,every=1h", "3h,until=4h,every=1"] {
    expect why_not(text) == "the simulation only runs from 60 s to 7200 s"
  }

  expect why_not("90,until=89.999999,every=1") == "until is before the first time"
  expect why_not("60,until=5060,every=0.5") == "that's 10,001 trials, and the most is 10,000"
  for step in ["0", "0.0000004", "400ns", "-1", "-5m", "0:00:00", "nan", "2e9"] {
    expect why_not("60,until=60,every={step}").starts_with("every is a time from 0.000001 s")
  }

  for gap in ["0.9994", "0", "-5", "100000000.001", "1e300", "inf", "nan", "", "1km"] {
    expect why_not("60,until=60,every=1,gap={gap}").starts_with("gap is a number of metres")
  }

  expect why_not("60,until=60,every=1,slip=100").starts_with("slip is a percentage")
  expect why_not("60,until=60,every=1,drive=-1").starts_with("drive is a percentage")
}

test "a least length is rounded to a millimetre before its limits are checked" {
  expect parse_slope_over(none) == 1
  expect parse_slope_over(each("0.0005", "0.001", "0.0014")) == 1
  expect parse_slope_over(each("2.4996", "2.5", "25e-1")) == 2500
  expect parse_slope_over(each("1e8", "100000000.0004")) == 100_000_000_000
}
