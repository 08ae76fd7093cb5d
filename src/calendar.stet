// Deadlines end at midnight in Switzerland, wherever the server runs.
import time { Date }
import tzdata

pub fn day_of(moment: Moment) -> Date {
  swiss = tzdata.load("Europe/Zurich") else panic("tzdata has Europe/Zurich")
  swiss.to_local(moment).date
}
