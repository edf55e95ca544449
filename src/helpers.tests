import ./bank
import ./numbers { Fixed, Fraction }
import ./templates { Template }

pub fn fixed(text: Str) -> Fixed { Fixed.read(text) else panic("that's a number") }

pub fn number(text: Str) -> Fraction { fixed(text).fraction() }

// Line 1 is the heading, so `body` starts at line 2.
pub fn template(body: Str) -> Template { bank.parse_bank("template: sample\n{body}")[0] }
