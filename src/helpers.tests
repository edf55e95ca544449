import ./numbers { Fixed, Fraction }

pub fn fixed(text: Str) -> Fixed { Fixed.read(text) else panic("that's a number") }

pub fn number(text: Str) -> Fraction { fixed(text).fraction() }
