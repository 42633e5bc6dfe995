fn shares(amount: Money, parts: [Money]) -> Text {
  share_out(amount, parts).map(share => "{share}").join(" ")
}

expect shares(0, []) == ""
expect shares(0, [0, 0]) == "0.00 0.00"
expect shares(10, [175, 0, 75]) == "7.00 0.00 3.00"
expect shares(1, [5, 5, 5]) == "0.34 0.33 0.33"
expect shares(250, [249.99, 0.01]) == "249.99 0.01"
expect shares(1_000_000_000, [3_000_000_000, 1_000_000_000]) == "750000000.00 250000000.00"
