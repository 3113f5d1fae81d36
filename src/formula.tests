fn value_of(text: Str) -> F64 {
  parse(text, ["CO2", "zero", "absent"]).evaluate(Map.of_pairs([("CO2", 8.0), ("zero", 0.0)]))
}

test "arithmetic follows the usual order" {
  expect value_of("1 + 2 * 3") == 7.0
  expect value_of("(1 + 2) * 3") == 9.0
  expect value_of("10 - 3 - 2") == 5.0
  expect value_of("CO2 / 4 / 2") == 1.0
  expect value_of("CO2/4*2") == 4.0
  expect value_of("-CO2 + 2 * -.5") == -9.0
  expect value_of(" 2.5e2-1E+1 - 5e-1 ") == 239.5
}

test "a formula with no answer says why" {
  expect value_of("1 / (1 / zero)") fails NoAnswer.division_by_zero
  expect value_of("1 / (1e300 * 1e300)") fails NoAnswer.too_large
  expect value_of("0 * absent") fails NoAnswer.missing("absent")
}

test "a mistake in a formula is refused" {
  expect value_of("co2") fails BadFormula {
    reason: "co2 isn't a reading, a flow or an earlier formula",
  }

  expect value_of("2 CO2") fails BadFormula { reason: `expected + - * or / before "CO2"` }
  expect value_of("1.2.3") fails BadFormula { reason: "1.2.3 isn't a number" }
  expect value_of(each("", "1 +", "(1", "1)", "2 ^ 2", "1e999", "é")) fails BadFormula { .. }
  expect value_of("(".repeat(100_000)) fails BadFormula { reason: "it's nested too deeply" }
}

test "a very long sum is evaluated" { expect value_of("1" + "+1".repeat(99_999)) == 100_000.0 }

type Term { is_subtracted: Bool, first: u8, others: List<Bool> }

test "a sum of products has its value" (terms: List<Term>) {
  var text = "0", expected = 0.0
  for term in terms {
    var product = F64(term.first)
    text.add("{if term.is_subtracted { " - " } else { "+" }}{term.first}")
    for multiplies in term.others.first_items(10) {
      text.add(if multiplies { "*3" } else { " / CO2" })
      product = if multiplies { product * 3.0 } else { product / 8.0 }
    }

    expected += if term.is_subtracted { -product } else { product }
  }

  expect value_of(text) == expected
}

test "any text is refused or evaluated, without a panic" (text: Text) {
  _ = value_of(text) catch _ { 0.0 }
}
