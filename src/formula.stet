// The arithmetic that a lab supplies: numbers, names, + - * / and parentheses.
import scan

type Operator = add | subtract | multiply | divide
type Step = number(F64) | name(Text) | negate | apply(Operator)

// The steps are in postfix order, so that a sum of any length is evaluated without recursion.
pub type Formula { steps: List<Step> }

pub data BadFormula { reason: Text }
pub type NoAnswer = missing(Text) | division_by_zero | too_large

const name_characters = ascii_set_where(c => c is 'a'..='z' | 'A'..='Z' | '0'..='9' | '_')
const digits_and_point = ascii_set("0123456789.")

pub fn is_name(word: Str) -> Bool {
  word.size > 0 and not word[0].is_digit() and word.bytes.all(c => name_characters.has(c))
}

// The formula may use only the names in `known`.
pub fn parse(text: Str, known: [Text]) -> Formula fails BadFormula {
  var input = scan.new(text), steps = List<Step>()
  parse_sum(edit input, edit steps) catch e {
    fail BadFormula {
      reason: match e {
        scan.ParseError(error) => error.message
        TooDeep(_) => "it's nested too deeply"
      },
    }
  }

  if input.skip_to_token() is not none {
    fail BadFormula { reason: "expected + - * or / before \"{input.rest}\"" }
  }

  for step in steps {
    if step is :name(name) and not known.has(name) {
      fail BadFormula { reason: "{name} isn't a reading, a flow or an earlier formula" }
    }
  }

  Formula { steps }
}

fn parse_sum(edit input: scan.Scanner, edit steps: List<Step>) {
  parse_product(edit input, edit steps)
  while input.skip_to_token() is some('+' | '-') {
    operator: Operator = if input.next() == '+' { :add } else { :subtract }
    parse_product(edit input, edit steps)
    steps.push(:apply(operator))
  }
}

fn parse_product(edit input: scan.Scanner, edit steps: List<Step>) {
  parse_factor(edit input, edit steps)
  while input.skip_to_token() is some('*' | '/') {
    operator: Operator = if input.next() == '*' { :multiply } else { :divide }
    parse_factor(edit input, edit steps)
    steps.push(:apply(operator))
  }
}

fn parse_factor(edit input: scan.Scanner, edit steps: List<Step>) {
  max_depth 1000

  if input.eat_token("-") {
    parse_factor(edit input, edit steps)
    steps.push(:negate)
  } else if input.eat_token("(") {
    parse_sum(edit input, edit steps)
    input.expect_token(")")
  } else if input.peek_byte() is some(first) and digits_and_point.has(first) {
    steps.push(:number(parse_number(edit input)))
  } else {
    name = input.eat_while(name_characters)
    if name.is_empty() { fail input.error("expected a number, a name or (") }
    steps.push(:name(name))
  }
}

fn parse_number(edit input: scan.Scanner) -> F64 {
  start = input.offset()
  input.skip_while(digits_and_point)
  if input.eat("e") or input.eat("E") {
    _ = input.eat("-") or input.eat("+")
    input.skip_while(digits_and_point)
  }

  written = input.text_since(start)
  written.to_float() else fail input.error("{written} isn't a number")
}

// A formula has no answer only if a name has no value, it divides by zero, or a step overflows.
pub spec fn answer_of(formula: Formula, values: SpecMap<Text, F64>) -> F64? {
  opaque

  (try operands_after(formula.steps, values)).last()
}

spec fn operands_after(steps: [Step], values: SpecMap<Text, F64>) -> [F64]? {
  step = steps.last() else return some([])
  before = try operands_after(steps[..steps.size - 1], values)
  count = before.size
  (kept, value) = match step {
    :number(number) => (before, number)
    :name(name) => (before, try values.get(name))
    :negate if count >= 1 => (before[..count - 1], -before[count - 1])
    :apply(operator) if count >= 2 =>
      (before[..count - 2], try arithmetic(before[count - 2], operator, before[count - 1]))
    else => return none
  }

  if value.is_finite() { kept + [value] } else { none }
}

spec fn arithmetic(left: F64, operator: Operator, right: F64) -> F64? {
  match operator {
    :add => left + right
    :subtract => left - right
    :multiply => left * right
    :divide => if right == 0.0 { none } else { left / right }
  }
}

proof fn no_answer_is_final(steps: [Step], count: Int, values: SpecMap<Text, F64>) {
  require 0 <= count <= steps.size
  claim operands_after(steps[..count], values) is not none or operands_after(steps, values) is none

  if count < steps.size { no_answer_is_final(steps[..steps.size - 1], count, values) }
}

pub fn Formula.evaluate(self, values: Map<Text, F64>) -> F64 fails NoAnswer {
  spec known = SpecMap.of(values)
  claim if answer_of(self, known) is some(answer) {
    succeeds and identical(result, answer)
  } else {
    fails
  }

  var stack = List<F64>()
  for done, step in @steps {
    invariant operands_after(@steps[..done], known) is some(operands) and identical(stack, operands)

    proof no_answer_is_final(@steps, done + 1, known)
    value = match step {
      :number(number) => number
      :name(name) => values.get(name) else fail NoAnswer.missing(name)
      :negate => -pop_operand(edit stack)
      :apply(operator) => {
        right = pop_operand(edit stack)
        operator.apply(pop_operand(edit stack), right)
      }
    }

    // Every step is checked, since a later one could turn an infinity into a plausible number.
    if not value.is_finite() { fail NoAnswer.too_large }
    stack.push(value)
  }

  pop_operand(edit stack)
}

fn pop_operand(edit stack: List<F64>) -> F64 {
  stack.pop() else panic("the parser puts operands before their operator")
}

fn Operator.apply(self, left: F64, right: F64) -> F64 fails NoAnswer {
  match self {
    :add => left + right
    :subtract => left - right
    :multiply => left * right
    :divide if right == 0.0 => fail NoAnswer.division_by_zero
    :divide => left / right
  }
}
