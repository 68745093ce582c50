// Reads a formula under one set of answers, and finds the other reading of an ambiguity.

import ./conventions as settling { Ambiguity, Conventions, Overruled, Referee }
import ./expr { Expr }
import ./grammar
import ./names as naming { Names }
import ./pairing
import ./refusal as refusing { Refusal, Span }
import ./rules
import ./scanning { scan }
import ./tokens { Token }

// A formula, and all that the caller has said about how to read it.
pub data Input { formula: Str, names: read Names, conventions: Conventions }

pub fn Input.part(self, span: Span) -> Input {
  proved require @formula.slice(span.start, span.end) is not none

  Input { ..self, formula: @formula[span.start..span.end] }
}

pub data Parsed { tree: Expr, asked: List<Ambiguity> }

// The tree cuts up no declared name or fraction, multiplies no adjacent numbers, starts no argument
// with a stray sign or straight after a long power, and drops or moves nothing. It's also short
// enough to recurse over.
pub spec fn Input.allows(self, tree: Expr) -> Bool {
  rules.is_reading_of(tree, @formula, @names) and tree.fits(200)
}

pub fn Input.parse(self, overruled: Overruled) -> Parsed fails Refusal {
  claim if succeeds { @allows(result.tree) }

  // A convention is only consulted by asking a referee, and no question goes unrecorded.
  claim never uses Conventions.says_yes except [Referee.ask]
  claim if succeeds { result.asked.size == Referee.ask.calls.size }

  var referee = Referee(@conventions, overruled)
  var tokens = scan(@formula, @names, edit referee)
  pairing.pair(edit tokens, edit referee)
  tree = grammar.group(tokens, @names, edit referee)
  prove rules.spells(tokens, @formula, @formula.size, @names)
  prove rules.keeps_names_whole(tokens, @formula, @names)
  prove rules.accounts_for(tokens, tree, @formula, @names)
  Parsed { tree, asked: referee.asked }
}

// Counts the further parses that try several words' other answers together, which a hostile formula
// could make exponential.
pub data Budget { max_parses: Size, spent: Size = 0 } where spent <= max_parses

// The tree that the other answer gives to this question, which is at `index` in `asked`.
pub fn Input.reread(self, ambiguity: Ambiguity, index: Size, edit budget: Budget) -> Expr?
    fails Refusal {
  claim if succeeds and result is some(tree) { @allows(tree) }
  claim if @parse(ambiguity.alone(index)) returns alone { succeeds and result == alone.tree }
  claim if succeeds and result is none { ambiguity.is_about_word() }

  if ambiguity.is_about_word() {
    @reread_word(ambiguity, edit budget)
  } else {
    @parse(:position(index)).tree
  }
}

// Changes the answer to a question about a word, and as few others as it takes to leave a formula.
// In acosh^acosh2, the first word can only end in cosh if the second starts with a. This is none if
// no answers will do, as when "acosh" would end the formula with a function.
fn Input.reread_word(self, ambiguity: Ambiguity, edit budget: Budget) -> Expr? fails Refusal {
  claim if succeeds and result is some(tree) { @allows(tree) }
  claim if @parse(:all_of([ambiguity])) returns alone { succeeds and result == alone.tree }

  var tries: List<List<Ambiguity>> = [[ambiguity]], next = 0
  while next < tries.size {
    decreases tries.size - next + budget.max_parses - budget.spent
    invariant next == 0 or not (@parse(:all_of([ambiguity])) returns _)

    changed = tries[next]
    next += 1
    Parsed { tree, asked } = @parse(:all_of(changed)) catch refusal {
      // A reading that's only too tall does exist, and dropping its warning would hide that.
      if refusal.problem is :too_deep { fail refusal }

      for suspect in @suspects(changed, refusal) {
        wider = (changed + [suspect]).sorted_by(other => (other.span.start, other.span.end))
        if tries.has(wider) { continue }
        if budget.spent == budget.max_parses {
          fail Refusal { problem: :too_ambiguous(budget.max_parses), span: ambiguity.span }
        }

        budget.spent += 1
        tries.push(wider)
      }

      continue
    }

    // Another change may have done away with the question, by making its e part of a name.
    if changed.size == 1 or asked.has(ambiguity) { return tree }
  }

  none
}

// The questions that haven't been changed yet, and whose other answers might lift a refusal.
fn Input.suspects(self, changed: List<Ambiguity>, refusal: Refusal) -> List<Ambiguity> {
  var referee = Referee(@conventions, :all_of(changed))

  // If a word can't even be scanned that way, no other word can help it.
  tokens = scan(@formula, @names, edit referee) catch Refusal(_) { return [] }
  blamed = culprits(tokens, refusal)
  referee.asked.filter(asked => {
    not changed.has(asked)
      and blamed.any(token => asked.span.start <= token.span.start < asked.span.end)
  })
}

// One word's answer can clash with another's in three ways. A function leaves a bar after it unable
// to close. Or it's refused a sign that a power of ten could take, if it's the e of 2e+3. Or a
// power that has to be one plain value, as in sin^-2e3 or sin^cos x, meets a function or a power of
// ten.
fn culprits(tokens: [Token], refusal: Refusal) -> List<Token> {
  proved require rules.is_terminated(tokens)

  if refusal.problem is :unpaired_bar {
    var functions = List<Token>()
    for at, token in tokens {
      if token.kind is :function(_) and tokens[at + 1].kind is :bar | :operator(:power) {
        functions.push(token)
      }
    }

    return functions
  }

  if refusal.problem is :sign_starts_argument {
    return tokens.filter(token => token.span.end == refusal.span.start and needs_value(token))
  }

  at = tokens.find_where(token => token.span == refusal.span and needs_value(token)) else return []
  tokens[..at + 1].last_items(longest_clash).filter(needs_value)
}

// The number of tokens in sin^-2e.
const longest_clash = 5

fn needs_value(token: Token) -> Bool { token.kind is :function(_) | :times_ten_to }
