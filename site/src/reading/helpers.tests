// What the readers' tests share.
import time { Date }
import ./days { Calendar }
import ./phrases { Timeframe }

// This is a Sunday.
pub const calendar = Calendar { today: Date { year: 2027, month: 1, day: 10 } }

pub const timeframe = Timeframe { calendar }

pub fn pick(choices: [Str], choice: u8) -> Text { "{choices[Int(choice) % choices.size]}" }
