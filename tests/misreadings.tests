// README.md warns that these aren't read as some people mean them, and says what to type instead.

import ./helpers { alphabet_names, stated }

fn readings(text: Str) -> List<Text> { stated(text, alphabet_names()) }

test readings {
  "3!=6"        => ["(3 != 6)"]
  "3*2*1=6"     => ["(((3 * 2) * 1) = 6)"]
  "sin (π/2)x"  => ["(sin(π / 2) * x)"]
  "sin((π/2)x)" => ["sin((π / 2) * x)"]
  "tan-1(x)"    => ["tan((-1) * x)", "tan-1«(»x): (tan(-1) * x)"]
  "tan^-1(x)"   => ["atan(x)"]
  "max(1,500)"  => ["max(1, 500)"]
}
