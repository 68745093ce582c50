// Numbers the combinations of conventions, so that a test can try them all.

import handmath { Conventions, Question }

pub const convention_count = 1 << Question.all.size

// Each bit of a choice answers one question.
pub type Choice = Int where 0 <= it < convention_count

pub fn is_set(choice: Int, question: Question) -> Bool { ((choice >> Int(question)) & 1) == 1 }

pub fn conventions(choice: Choice) -> Conventions {
  Conventions {
    divisor: if is_set(choice, :divisor) { :whole_product } else { :first_factor },
    exponent: if is_set(choice, :exponent) { :whole_product } else { :first_factor },
    argument: if is_set(choice, :argument) { :whole_product } else { :first_factor },
    argument_at_operator: if is_set(choice, :argument_at_operator) { :continues } else { :stops },
    argument_at_function: if is_set(choice, :argument_at_function) { :continues } else { :stops },
    call_power: if is_set(choice, :call_power) { :of_argument } else { :of_result },
    bars: if is_set(choice, :bars) { :nested } else { :side_by_side },
    overlapping_names: if is_set(choice, :overlapping_names) {
      :longest_last
    } else {
      :longest_first
    },
    trailing_number: if is_set(choice, :trailing_number) { :exponent } else { :factor },
    e_notation: if is_set(choice, :e_notation) { :power_of_ten } else { :declared_name },
    joiners: if is_set(choice, :joiners) { :or_tighter } else { :and_tighter },
  }
}
