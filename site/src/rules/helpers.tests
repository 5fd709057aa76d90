import time { Date }

pub fn day(text: Str) -> Date { Date.parse(text) else panic("that isn't a date") }
