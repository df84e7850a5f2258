import time { Date }

// The day on which the tests read their lists.
pub const today = Date { year: 2027, month: 1, day: 8 }
