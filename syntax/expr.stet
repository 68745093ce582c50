// The expression tree, and its fully parenthesized echo.

pub table Operator | symbol: Str {
  add              | "+"
  subtract         | "-"
  multiply         | "*"
  divide           | "/"
  power            | "^"
}

// A number keeps its decimal digits, such as "0.10", so that nothing is rounded. It has no sign.
pub type Expr =
  | number(Text)
  | variable(Text)
  | constant(Text)
  | negate(Expr)
  | absolute(Expr)
  | binary(Operator, Expr, Expr)
  | call(Text, List<Expr>)

// The parser refuses a taller tree, so that code which recurses over one can't run out of stack.
pub const max_height = 200

// No path from the root to a leaf has more than `levels` nodes.
pub spec fn Expr.fits(self, levels: Int) -> Bool {
  decreases levels

  levels > 0 and every child in @children() { child.fits(levels - 1) }
}

spec fn Expr.children(self) -> [Expr] {
  match self {
    :number(_) | :variable(_) | :constant(_) => []
    :negate(operand) | :absolute(operand) => [operand]
    :binary(_, left, right) => [left, right]
    :call(_, arguments) => arguments
  }
}

// This recurses no deeper than `levels`, however tall the tree is.
internal fn Expr.is_within(self, levels: Size) -> Bool {
  decreases levels

  claim result == @fits(levels)

  if levels == 0 { return false }

  match self {
    :number(_) | :variable(_) | :constant(_) => true
    :negate(operand) | :absolute(operand) => operand.is_within(levels - 1)
    :binary(_, left, right) => left.is_within(levels - 1) and right.is_within(levels - 1)
    :call(_, arguments) => arguments.all(argument => argument.is_within(levels - 1))
  }
}

// Writes every operator out, with parentheses around each operation, so that there's nothing left
// for a convention to settle.
pub fn Expr.echo(self) -> Text {
  var out = ""
  @write(edit out)
  out
}

fn Expr.write(self, edit out: Text) {
  if self is :negate(_) | :binary(_, _, _) {
    @write_enclosed(edit out)
  } else {
    @write_bare(edit out)
  }
}

fn Expr.write_enclosed(self, edit out: Text) {
  out.add("(")
  @write_bare(edit out)
  out.add(")")
}

fn Expr.write_bare(self, edit out: Text) {
  match self {
    :number(text) | :variable(text) | :constant(text) => out.add(text)
    :negate(operand) => {
      out.add("-")
      operand.write(edit out)
    }
    :absolute(operand) => {
      out.add("|")
      operand.write(edit out)
      out.add("|")
    }
    :binary(operator, left, right) => {
      // Some readers take sin(x) ^ 2 for the sine of a square.
      is_raised_call = operator == :power and left is :call(_, _)
      if is_raised_call { left.write_enclosed(edit out) } else { left.write(edit out) }
      out.add(" {operator.symbol} ")
      right.write(edit out)
    }
    :call(name, arguments) => {
      out.add("{name}(")
      for index, argument in arguments {
        if index > 0 { out.add(", ") }
        argument.write_bare(edit out)
      }

      out.add(")")
    }
  }
}
