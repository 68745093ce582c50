// README.md warns that these aren't read as some people mean them, and says what to type instead.

import ./helpers { alphabet_names, stated }

const alphabet = alphabet_names()

test stated {
  "3!=6", alphabet        => ["(3 != 6)"]
  "3*2*1=6", alphabet     => ["(((3 * 2) * 1) = 6)"]
  "sin (π/2)x", alphabet  => ["(sin(π / 2) * x)"]
  "sin((π/2)x)", alphabet => ["sin((π / 2) * x)"]
  "tan-1(x)", alphabet    => ["tan((-1) * x)", "tan-1«(»x): argument: (tan(-1) * x)"]
  "tan^-1(x)", alphabet   => ["atan(x)"]
  "max(1,500)", alphabet  => ["max(1, 500)"]
}
