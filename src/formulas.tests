fn worth(text: Str, values: [Value] = []) -> Value? { parse(text).evaluate(values) }

test "operators bind as they do on paper" {
  expect worth("1 + 2 * 3") == 7
  expect worth("(1 + 2) * 3") == 9
  expect worth("10 - 3 - 2") == 5
  expect worth("12 / 3 / 2") == 2
  expect worth("-2^2") == -4
  expect worth("2^3^2") == 512
  expect worth("2^-1 + 1.5e-3") == 0.5015
  expect worth("2 / 3") == 0.666667
}

test "each input is listed once" {
  expect parse("b * b-a_1").inputs == ["b", "a_1"]
  expect worth("b * b-a_1", [3, 0.1]) == 8.9
}

test "functions" {
  expect worth("sqrt(east^2 + north^2)", [-3, 4]) == 5
  expect worth("mod(degrees(atan2(east, north)), 360)", [-1, 0]) == 270
  expect worth("sin(radians(30)) + 10 * cos(0)") == 10.5
  expect worth("ln(exp(2)) + log10(1000)") == 5
  expect worth("min(1, 2) + 10 * max(3, abs(-4))") == 41
}

test "there's no value if any step has no answer, even one that a later step would hide" {
  expect worth(each("1 / 0", "sqrt(-1)", "min(1, 1 / 0)", "ln(0)^0", "mod(1, 0)", "2e12", "1e300"))
    is none
}

test "what isn't a formula is refused" {
  expect parse(
    each("", "1 +", "(1", "1 2", "1.2.3", "1e999", "2x", "Temp", "tan(1)", "min(1)", "é")
  ) fails scan.ParseError { .. }
  expect parse(each("(", "-", "abs(").repeat(200) + "1") fails scan.ParseError { .. }
}

const pieces = [
  "a", "b", "0", "2.5", "1e300", "+", "-", "*", "/", "^", "(", ")", "sin(", "mod(", ",",
]

type Piece = Int where 0 <= it < 15

test "no formula panics, whatever its inputs are" (chosen: List<Piece>, value: Value) {
  formula = parse(chosen.map(piece => pieces[piece]).join("")) catch _ { return }
  _ = formula.evaluate(List.filled(formula.inputs.size, value))
}
