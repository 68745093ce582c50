// The groupings that readers disagree about, and the one place where they're settled.

import ./refusal { Span }

// How much of an implied product such as 2x an operand takes.
pub type Reach = first_factor | whole_product

// What an argument that has no brackets does when it meets something.
pub type Boundary = stops | continues

pub type CallPower = of_result | of_argument
pub type Bars = side_by_side | nested
pub type Overlap = longest_first | longest_last
pub type TrailingNumber = factor | exponent
pub type ENotation = declared_name | power_of_ten
pub type Joiners = and_tighter | or_tighter

pub data Conventions {
  divisor: Reach = :whole_product,              // 1/2x is (1/2)x or 1/(2x).
  exponent: Reach = :first_factor,              // e^2x is (e^2)x or e^(2x).
  argument: Reach = :whole_product,             // sin 3x is (sin 3)x or sin(3x).
  argument_at_operator: Boundary = :stops,      // sin x/2 is (sin x)/2 or sin(x/2), and so with *.
  argument_at_function: Boundary = :stops,      // ln x sin y is (ln x)(sin y) or ln(x sin y).
  call_power: CallPower = :of_result,           // ln(x)^2 is (ln x)^2 or ln(x^2).
  bars: Bars = :side_by_side,                   // |a|b|c| is (|a|)b(|c|) or |a(|b|)c|.
  overlapping_names: Overlap = :longest_first,  // acosh x is acos(hx) or a cosh(x).
  trailing_number: TrailingNumber = :factor,    // x2 is x*2 or x^2.
  e_notation: ENotation = :declared_name,       // If e is declared, 2e-3 is 2*e - 3 or 2*10^-3.
  joiners: Joiners = :and_tighter,              // A and B or C may join B with A or with C.
}

// Each question is settled by the field of Conventions that has its name.
pub table Question     | topic: Str {
  divisor              | "where the divisor ends"
  exponent             | "where the exponent ends"
  argument             | "where the function's argument ends"
  argument_at_operator | "whether this operator is inside the function's argument"
  argument_at_function | "whether one function's argument includes the next function"
  call_power           | "whether the power is of the function's result or of its argument"
  bars                 | "how the bars pair up"
  overlapping_names    | "how these letters split into names"
  trailing_number      | "whether this number is a factor or an exponent"
  e_notation           | "whether this letter stands for a power of ten"
  joiners              | `whether "and" or "or" binds tighter`
}

// Only these change what the tokens are, so only their other answers can leave no formula.
pub fn Ambiguity.is_about_word(self) -> Bool { @question is :overlapping_names | :e_notation }

fn Conventions.says_yes(self, question: Question) -> Bool {
  match question {
    :divisor => @divisor == :whole_product
    :exponent => @exponent == :whole_product
    :argument => @argument == :whole_product
    :argument_at_operator => @argument_at_operator == :continues
    :argument_at_function => @argument_at_function == :continues
    :call_power => @call_power == :of_argument
    :bars => @bars == :nested
    :overlapping_names => @overlapping_names == :longest_last
    :trailing_number => @trailing_number == :exponent
    :e_notation => @e_notation == :power_of_ten
    :joiners => @joiners == :or_tighter
  }
}

pub data Ambiguity { question: Question, span: Span }

// Which questions get the opposite answer: the one at a position in `asked`, or a list of those
// about words, whose positions can depend on each other's answers.
pub type Overruled = nothing | position(Int) | all_of(List<Ambiguity>)

// Overrules just this question, which is at `index` in `asked`.
pub spec fn Ambiguity.alone(self, index: Int) -> Overruled {
  if @is_about_word() { :all_of([self]) } else { :position(index) }
}

// The parser can only learn a convention by asking a referee, which records the question. So no
// grouping can depend on a convention unnoticed.
pub type Referee {
  conventions: Conventions,
  overruled: Overruled,
  pub readonly asked: List<Ambiguity>,
}

pub fn Referee.new(conventions: Conventions, overruled: Overruled = :nothing) -> Referee {
  Referee { conventions, overruled, asked: [] }
}

pub fn Referee.ask(edit self, question: Question, span: Span) -> Bool {
  claim @asked == old @asked + [Ambiguity { question, span }]

  ambiguity = Ambiguity { question, span }
  is_overruled = match @overruled {
    :nothing => false
    :position(at) => at == @asked.size
    :all_of(changed) => changed.has(ambiguity)
  }

  @asked.push(ambiguity)
  @conventions.says_yes(question) != is_overruled
}

// As many questions have been added to this referee's record as were put to any referee.
pub spec fn Referee.has_noted_all(self, before: Referee) -> Bool {
  @asked.size == before.asked.size + Referee.ask.calls.size
}
