// How the scripts check an answer, since only a test can use `expect`.

pub data WrongNumber { what: Text, found: Int, expected: Int }
pub data NotTrue { statement: Text }

pub fn compare(what: Str, found: Int, expected: Int) {
  if found != expected { fail WrongNumber { what, found, expected } }
}

pub fn confirm(statement: Str, is_true: Bool) {
  if not is_true { fail NotTrue { statement } }
}
