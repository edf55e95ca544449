// What's wrong in the text of a bank.

pub data BankError { line: Int, message: Text }

// From code that doesn't know its line. The bank's reader adds that, to make a BankError.
pub data Invalid { message: Text }

pub fn invalid(message: Str) -> Invalid { Invalid { message } }
