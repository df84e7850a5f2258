import time { Date }

// The day on which the tests read their lists.
pub const today = Date { year: 2027, month: 1, day: 8 }

// Turns a drawn number into one of the choices.
pub fn one_of(choices: [Str], number: u8) -> Text { choices[Int(number) % choices.size] }
