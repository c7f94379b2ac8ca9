test "a condition that's opened in the form and saved is unchanged" (condition: Condition) {
  expect typed_from(condition, 0).read() == condition
}

test "hours are kept as minutes" {
  expect TypedCondition { id: 0, amount: " 2:30", measure: :minutes }.read().amount == 150
  expect TypedCondition { id: 0, amount: "5", measure: :minutes }.read().amount == 300
}

test "an amount that's missing, zero or unclear is a mistake" {
  for amount in ["", "0", "-1", "2.5", "2:5", "1:60", "99999999999999999"] {
    for measure in Measure.all {
      expect TypedCondition { id: 0, amount, measure }.read() fails BadCondition { .. }
    }
  }
}

test "a period can be up to ten years" {
  expect TypedCondition { id: 0, length: "120", unit: :months }.read().period.length == 120
  expect TypedCondition { id: 0, length: "121", unit: :months }.read() fails BadCondition { .. }
  expect TypedCondition { id: 0, length: "0" }.read() fails BadCondition { .. }
}
