// The groupings that readers disagree about, and the one place where they're settled.

import ./refusal { Span }

// How much of an implied product such as 2x an operand takes.
pub type Reach = first_factor | whole_product

pub data Conventions {
  divisor: Reach = :whole_product,  // 1/2x is (1/2)x or 1/(2x).
  exponent: Reach = :first_factor,  // e^2x is (e^2)x or e^(2x).
}

// Each question is settled by the field of Conventions that has its name.
pub table Question | topic: Str {
  divisor          | "where the divisor ends"
  exponent         | "where the exponent ends"
}

fn Conventions.says_yes(self, question: Question) -> Bool {
  match question {
    :divisor => @divisor == :whole_product
    :exponent => @exponent == :whole_product
  }
}

pub data Ambiguity { question: Question, span: Span }

// The parser can only learn a convention by asking a referee, which records the question. So no
// grouping can depend on a convention unnoticed.
pub type Referee { conventions: Conventions, overruled: Int?, pub readonly asked: List<Ambiguity> }

// `overruled` is the position in `asked` of a question that's to get the opposite answer.
pub fn Referee.new(conventions: Conventions, overruled: Int? = none) -> Referee {
  Referee { conventions, overruled, asked: [] }
}

pub fn Referee.ask(edit self, question: Question, span: Span) -> Bool {
  claim @asked == old @asked + [Ambiguity { question, span }]

  is_overruled = @overruled == @asked.size
  @asked.push(Ambiguity { question, span })
  @conventions.says_yes(question) != is_overruled
}
