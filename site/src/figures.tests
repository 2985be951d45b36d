expect [0, 5, -5, 123456789].map(money) == ["$0.00", "$0.05", "−$0.05", "$1,234,567.89"]
expect [0, 100, -199].map(signed_money) == ["$0.00", "+$1.00", "−$1.99"]
expect [0, -13_00, 1_234_567_00].map(it => dollars(it)) == ["$0", "−$13", "$1,234,567"]
expect [0, -13_00, 1_00].map(it => signed_dollars(it)) == ["$0", "−$13", "+$1"]

expect [0, 50, 200_00, -2_500_00].map(short_money) == ["$0", "$0.50", "$200", "−$2.5k"]
expect [2_000_000_00, 1_050_000_00, 1_005_000_00].map(short_money) == ["$2M", "$1.05M", "$1005k"]

expect percent(2, 3) == "66.7%"
expect signed_percent(-1, 16) == "−6.3%"
expect signed_percent(25, 2) == "+1,250.0%"

expect [(3_00, 2), (1_00, 3), (2_01, 2), (999_99, 1000)].map(it => unit_price(it.0, it.1))
  == ["$1.50", "$0.3333", "$1.0050", "$1.0000"]

expect [2_500_000_000_00, -10_000_000_000_000_00].map(short_money) == ["$2.5B", "−$10T"]
