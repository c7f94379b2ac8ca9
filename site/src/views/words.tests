import ../rules/fixtures { days, months }

expect [0, 59, 60, 95].map(duration) == ["0 min", "59 min", "1 h", "1 h 35 min"]
expect rule(fixtures.launches(3, days(90))) == "3 launches in 90 days"

expect rule(fixtures.launches(2, days(1), launch: :winch, role: :solo))
  == "2 solo winch launches in 1 day"

expect rule(fixtures.launches(1, months(12), launch: :aerotow, role: :dual))
  == "1 aerotow with an instructor in 12 months"

expect rule(fixtures.hours(5, months(1))) == "5 h of flying in 1 month"

expect rule(fixtures.hours(5, months(6), launch: :aerotow, role: :solo))
  == "5 h solo from aerotows in 6 months"

expect rule(fixtures.hours(1, months(24), role: :dual)) == "1 h with an instructor in 24 months"
