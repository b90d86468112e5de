// The arithmetic that a derived value is defined by, such as `sqrt(east^2 + north^2)`.
import scan { Scanner }
import ./names { series_characters }
import ./samples { Number, Value }

// `inputs` has each name that it uses, once, in the order that they first appear.
pub type Formula { pub readonly inputs: List<Text>, root: Term }

type Term = number(F64) | input(Size) | unary(Unary, Term) | binary(Binary, Term, Term)

// A formula can call each of these by its name.
type Unary = negate | abs | sqrt | exp | ln | log10 | sin | cos | radians | degrees
type Binary = add | subtract | multiply | divide | pow | mod | min | max | atan2

// `values` go with `inputs`. It's none if any step has no finite answer, or the result is out of
// range.
pub fn Formula.evaluate(self, values: [Value]) -> Value? {
  require values.size == @inputs.size

  Value.of(try Number.from_float(try @root.evaluate(values), :half_even))
}

// It's also none if an input has no value.
pub fn Formula.evaluate_if_known(self, values: [Value?]) -> Value? {
  known = values.filter_map(value => value)
  if known.size == @inputs.size { @evaluate(known) } else { none }
}

fn Term.evaluate(self, values: [Value]) -> F64? {
  answer = match self {
    :number(number) => number
    :input(at) => F64(values[at])
    :unary(operation, x) => operation.apply(try x.evaluate(values))
    :binary(operation, x, y) => operation.apply(try x.evaluate(values), try y.evaluate(values))
  }

  if answer.is_finite() { answer } else { none }
}

fn Unary.apply(self, x: F64) -> F64 {
  match self {
    :negate => -x
    :abs => x.abs()
    :sqrt => x.sqrt()
    :exp => x.exp()
    :ln => x.ln()
    :log10 => x.log10()
    :sin => x.sin_full_range()
    :cos => x.cos_full_range()
    :radians => x.to_radians()
    :degrees => x.to_degrees()
  }
}

fn Binary.apply(self, x: F64, y: F64) -> F64 {
  match self {
    :add => x + y
    :subtract => x - y
    :multiply => x * y
    :divide => x / y
    :pow => x.pow(y)
    :mod => remainder_of(x, y)
    :min => min(x, y)
    :max => max(x, y)
    :atan2 => x.atan2(y)
  }
}

// In floating point, 0.3 mod 0.1 is just short of 0.1. A remainder that would round to its divisor,
// or past it, is 0.
fn remainder_of(x: F64, divisor: F64) -> F64 {
  remainder = x.floor_mod(divisor)

  // One that's too large for a Number has no places to round, and NaN stays NaN.
  rounded = Number.from_float(remainder, :half_even) else return remainder
  if F64(rounded).abs() >= divisor.abs() { 0.0 } else { remainder }
}

// Fails with a scan.ParseError.
pub fn parse(text: Str) -> Formula {
  var parser = Parser { text: scan.new(text) }
  root = parser.sum() catch TooDeep(_) { fail parser.text.error("it's nested too deeply") }
  parser.text.expect_end()
  Formula { inputs: parser.inputs, root }
}

type Parser { text: Scanner, inputs: List<Text> = [] }

fn Parser.sum(edit self) -> Term {
  var term = @product()
  while @eat_operator([("+", :add), ("-", :subtract)]) is some(operation) {
    term = :binary(operation, term, @product())
  }

  term
}

fn Parser.product(edit self) -> Term {
  var term = @power()
  while @eat_operator([("*", :multiply), ("/", :divide)]) is some(operation) {
    term = :binary(operation, term, @power())
  }

  term
}

fn Parser.eat_operator(edit self, operators: [(Str, Binary)]) -> Binary? {
  for (sign, operation) in operators {
    if @text.eat_token(sign) { return operation }
  }

  none
}

// As on paper, -x^2 is -(x^2), and x^y^z is x^(y^z).
fn Parser.power(edit self) -> Term {
  max_depth 64

  if @text.eat_token("-") { return :unary(:negate, @power()) }
  base = @operand()
  if @text.eat_token("^") { :binary(:pow, base, @power()) } else { base }
}

fn Parser.operand(edit self) -> Term {
  if @text.eat_token("(") {
    inner = @sum()
    @text.expect_token(")")
    return inner
  }

  if @text.skip_to_token() is not some('a'..='z') { return :number(@number()) }
  name = Text(@text.eat_word(series_characters))
  if @text.eat_token("(") { return @call(name) }
  if @inputs.find(name) is some(at) { return :input(at) }
  @inputs.push(name)
  :input(@inputs.size - 1)
}

fn Parser.call(edit self, name: Str) -> Term {
  var arguments: List<Term> = [@sum()]
  while @text.eat_token(",") { arguments.push(@sum()) }
  @text.expect_token(")")

  if Unary.from_name(name) is some(operation) and arguments is [x] { return :unary(operation, x) }
  if Binary.from_name(name) is some(operation) and arguments is [x, y] {
    return :binary(operation, x, y)
  }

  fail @text.error("no function has that name and number of arguments")
}

const digits_and_point = ascii_set("0123456789.")

fn Parser.number(edit self) -> F64 {
  start = @text.offset()
  @text.skip_while(digits_and_point)
  if @text.eat("e") or @text.eat("E") {
    _ = @text.eat("-") or @text.eat("+")
    @text.skip_while(digits_and_point)
  }

  if @text.text_since(start).to_float() is some(number) and number.is_finite() { return number }
  fail @text.error_at(start, "expected a number, a name or (")
}
