test "a weight is in kilograms unless it says grams" {
  expect read_grams(each("4.85", "4,850", " 4.85 KG ", "4850g", "4850 g")) == 4850
  expect read_grams(".5") == 500
  expect read_grams("5") == 5000
}

test "what isn't a weight is never guessed at" {
  expect read_weight(each("", ".", "kg", "0", "-4", "4.8505", "4.8.5", "4 5", "1e3")) is none
  expect read_weight(each("4850", "4.5 g", "9 lb", "99999999999999999999999")) is none
}

test "a tray is from 0 to 10 kg, and a blank is 0" {
  expect read_tray(each("", "  ", "0", "0.000")) == 0
  expect read_tray(each("0.8", "800 g")) == 800 and read_tray("10") == 10_000
  expect read_tray(each("tin", "-1", "-0.8", "10.001", "800", "0.8005")) is none
}

test "money is in pounds and pence" {
  expect read_price(each("78.5", "£78.50", "78,50", "£ 78.50")) == 7850
  expect read_price(each("", "£", "0", "-1", "78.505", "1,250", "10000.01")) is none
  expect read_pence("0") == 0
}

test "portions and minutes are whole numbers" {
  expect read_portion(each("160", "160 g")) == 160
  expect read_portion(each("49", "1001", "160.5")) is none
  expect read_minutes("90") == 90
  expect read_minutes(each("", "0", "1.5", "1441")) is none
}

test "a figure that's copied from the page can be pasted into a field" {
  expect read_weight(weight_text(2900)) == 2900
  expect read_portion(weight_text(160)) == 160
  expect read_minutes(minutes_text(30)) == 30
}

test "VAT is a whole percentage" {
  expect read_vat(each("20", "20 %")) == 20
  expect read_vat(each("31", "100", "-5")) is none
  expect read_vat("0") == 0
}

test "what the page writes in a field reads back the same" (grams: Grams, pence: Pence) {
  expect read_grams(plain_kilos(grams)) == grams
  expect read_grams(weight_text(grams)) == grams
  expect read_pence(plain_pounds(pence)) == pence
}

// These build each figure from its parts, where the code takes it apart.
test "every weight is written to the gram" {
  for grams in 0..1000 {
    expect weight_text(grams) == "{grams}\u{a0}g"
    for kilos in 1..=60 {
      expect weight_text(kilos * 1000 + grams) == "{kilos}.{grams.zero_pad(3)}\u{a0}kg"
    }
  }
}

test "every sum up to £10,000 is written and read to the penny" {
  for pounds in 0..10_000 {
    for pennies in 0..100 {
      pence = pounds * 100 + pennies
      typed = "{pounds}.{pennies.zero_pad(2)}"
      expect plain_pounds(pence) == typed and read_pence(typed) == pence
      expect money_text(pence) == "£{pounds.with_commas()}.{pennies.zero_pad(2)}"
    }
  }

  expect read_price("10000") == 1_000_000
}

test "every length of up to two days is written in hours and minutes" {
  for minutes in 0..60 { expect minutes_text(minutes) == "{minutes}\u{a0}min" }
  for hours in 1..=48 {
    expect minutes_text(hours * 60) == "{hours}\u{a0}hr"
    for minutes in 1..60 {
      expect minutes_text(hours * 60 + minutes) == "{hours}\u{a0}hr {minutes}\u{a0}min"
    }
  }
}

test "a countdown is right at every second of the longest timer" {
  for hours in 0..=24 {
    for minutes in 0..60 {
      for seconds in 0..60 {
        expect countdown_text(1h * hours + 1m * minutes + 1s * seconds)
          == "{hours}:{minutes.zero_pad(2)}:{seconds.zero_pad(2)}"
      }
    }
  }
}

test "a loss has a minus sign, however small or large, and breaking even has none" {
  for whole in 0..=1000 {
    for tenth in 0..10 {
      tenths = whole * 10 + tenth
      expect percent_text(tenths) == "{whole}.{tenth}%"
      if tenths > 0 { expect percent_text(-tenths) == "−{whole}.{tenth}%" }
    }
  }
}

expect weight_text(999) == "999\u{a0}g"
expect weight_text(4050) == "4.050\u{a0}kg"
expect money_text(5) == "£0.05"
expect money_text(123_450) == "£1,234.50"
expect [45, 60, 100].map(minutes_text) == ["45\u{a0}min", "1\u{a0}hr", "1\u{a0}hr 40\u{a0}min"]
expect [0s, 1ms, 3725s].map(countdown_text) == ["0:00:00", "0:00:01", "1:02:05"]
expect [1s, 60s, 61s].map(duration_text) == ["1\u{a0}min", "1\u{a0}min", "2\u{a0}min"]
expect [680, -5].map(percent_text) == ["68.0%", "−0.5%"]
