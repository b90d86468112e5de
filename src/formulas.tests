import random

fn worth(text: Str, values: [Value] = []) -> Value? { parse(text).evaluate(values) }

test "operators bind as they do on paper" {
  expect worth("1 + 2 * 3") == 7
  expect worth("(1 + 2) * 3") == 9
  expect worth("10 - 3 - 2") == 5
  expect worth("12 / 3 / 2") == 2
  expect worth("-2^2") == -4
  expect worth("2^3^2") == 512
  expect worth("2^-1 + 1.5e-3") == 0.5015
  expect worth("2 / 3") == 0.666667
}

test "each input is listed once" {
  expect parse("b * b-a_1").inputs == ["b", "a_1"]
  expect worth("b * b-a_1", [3, 0.1]) == 8.9
}

test "functions" {
  expect worth("sqrt(east^2 + north^2)", [-3, 4]) == 5
  expect worth("mod(degrees(atan2(east, north)), 360)", [-1, 0]) == 270
  expect worth("sin(radians(30)) + 10 * cos(0)") == 10.5
  expect worth("ln(exp(2)) + log10(1000)") == 5
  expect worth("min(1, 2) + 10 * max(3, abs(-4))") == 41
}

test "a remainder that would round to its divisor is 0" {
  expect worth(each("mod(y, 0.1)", "mod(y, 0.1) * 10"), [0.3]) == 0
  expect worth("mod(y, -0.1)", [-0.3]) == 0
  expect worth("mod(degrees(atan2(x, y)), 360)", [-0.000001, 200]) == 0
  expect worth("mod(x, 360)", [-0.000001]) == 359.999999
  expect worth("mod(x, -360)", [10]) == -350
  expect worth("mod(x, 0)", [10]) is none
}

test "a remainder is rounded only to compare it, and its divisor never is" {
  expect worth("mod(1 / 3, 1) * 3") == 1
  expect worth("mod(6e-7, 8e-7) * 1e7") == 0
  expect worth("mod(3e-7, 4e-7) * 1e7") == 3
  expect worth("mod(1.0000001, 1.0000002)") == 1
  expect worth("mod(5e20, 3e20) / 1e20") == 2
}

fn millionths(count: Int) -> Value { worth("{count}e-6") else panic("it's in range") }

// These numbers are small enough that a float's error stays well beyond the sixth place.
test "mod gives what it does on paper, at and around any multiple of its divisor" (seed: u32) {
  var rng = random.new(seed)
  divisor = (1 + rng.below(10.pow(1 + rng.below(9)))) * [-1, 1][rng.below(2)]
  offset = [-1, 0, 1, rng.below(divisor.abs())][rng.below(4)]
  dividend = divisor * (rng.below(2_001) - 1_000) + offset
  (remainder, values) = (dividend.floor_mod(divisor), [millionths(dividend), millionths(divisor)])
  expect worth("mod(x, y)", values) == millionths(remainder)
  expect worth("1 + 10 * mod(x, y)", values) == millionths(1_000_000 + 10 * remainder)
}

test "a remainder is always nearer to zero than its divisor" (x: Value, y: Value) {
  formula = each("mod(x, y)", "mod(x / 1e7, y)", "mod(x * y, y)")
  if y != 0 {
    expect worth(formula, [x, y]) is some(remainder) and remainder.abs() < y.abs()
  }
}

test "there's no value if any step has no answer, even one that a later step would hide" {
  expect worth(each("1 / 0", "sqrt(-1)", "min(1, 1 / 0)", "ln(0)^0", "mod(1, 0)", "2e12", "1e300"))
    is none
}

test "what isn't a formula is refused" {
  expect parse(
    each("", "1 +", "(1", "1 2", "1.2.3", "1e999", "2x", "Temp", "tan(1)", "min(1)", "é")
  ) fails scan.ParseError { .. }
  expect parse(each("(", "-", "abs(").repeat(200) + "1") fails scan.ParseError { .. }
}

const pieces = [
  "a", "b", "0", "2.5", "1e300", "+", "-", "*", "/", "^", "(", ")", "sin(", "mod(", ",",
]

type Piece = Int where 0 <= it < 15

test "no formula panics, whatever its inputs are" (chosen: List<Piece>, value: Value) {
  formula = parse(chosen.map(piece => pieces[piece]).join("")) catch _ { return }
  _ = formula.evaluate(List.filled(formula.inputs.size, value))
}

// A formula's text, the names in it, and what it's worth. `binding` is 0 for a sum, 1 for a
// product, 2 for a negation, 3 for a power and 4 for an operand.
data Written { text: Text, binding: Int, names: List<Text> = [], worth: F64? }

// Some are the start of another, or of a number's exponent, or are also a function's name.
const worth_by_name: Map<Text, Value> =
  Map.of_pairs([("e", 2), ("e1", -3), ("min", 0), ("t_2", 0.5)])

fn Written.within(self, binding: Int) -> Text {
  if @binding < binding { "({@text})" } else { @text }
}

fn Written.rounded(self) -> Value? { Value.of(try Number.from_float(try @worth, :half_even)) }

fn finite(number: F64) -> F64? {
  if number.is_finite() { number } else { none }
}

// It has only the parentheses that it would need on paper.
fn random_formula(edit rng: random.Rng, depth: Int) -> Written {
  if depth == 0 {
    if rng.below(3) == 0 { return Written { text: "15e-1", binding: 4, worth: 1.5 } }
    name = worth_by_name.keys()[rng.below(worth_by_name.size)]
    return Written { text: name, binding: 4, names: [name], worth: F64(worth_by_name[name]) }
  }

  left = random_formula(edit rng, rng.below(depth))
  if rng.below(6) == 0 {
    return Written { ..left, text: "-{left.within(2)}", binding: 2, worth: left.worth.map(x => -x) }
  }

  right = random_formula(edit rng, rng.below(depth))
  (x, y) = (left.worth else 0.0, right.worth else 0.0)
  forms: List<(Text, Int, F64)> = [
    ("{left.text}+{right.within(1)}", 0, x + y),
    ("{left.text} - {right.within(1)}", 0, x - y),
    ("{left.within(1)} * {right.within(2)}", 1, x * y),
    ("{left.within(1)}/{right.within(2)}", 1, x / y),
    ("{left.within(4)}^{right.within(2)}", 3, x.pow(y)),
    ("min({left.text}, {right.text})", 4, min(x, y)),
  ]

  (text, binding, answer) = forms[rng.below(forms.size)]
  is_known = left.worth is not none and right.worth is not none
  names = left.names + right.names
  Written { text, binding, names, worth: if is_known { finite(answer) } else { none } }
}

// A name that the parser missed would be an input whose flag isn't passed on.
test "a formula has just the inputs that its text names, and is worth what it is on paper" (
  seed: u32,
) {
  var rng = random.new(seed)
  written = random_formula(edit rng, 6)
  formula = parse(written.text)
  expect formula.inputs == Set.of(written.names).keys()
  expect formula.evaluate(formula.inputs.map(name => worth_by_name[name])) == written.rounded()
}
