// What a team lead says about a campaign. A form shows the message that follows each `where`.
import time

pub type CampaignName = Text
  where not it.is_blank() and it.char_count() <= 80, "Enter a name of up to 80 characters."

pub type Specialty = Text
  where not it.is_blank() and it.char_count() <= 40, "Enter a specialty of up to 40 characters."

pub type Specialties = List<Specialty> where 1 <= it.size <= 20, "Name from 1 to 20 specialties."

// The limits catch a mistyped year.
pub type CalendarDate = time.Date where 2000 <= it.year <= 2199, "Enter a date from 2000 to 2199."

pub type ClockTime = time.TimeOfDay
  where it.second == 0 and it.ms == 0, "Enter a time in whole minutes."

pub type DriftMinutes = Int where 0 <= it <= 720, "Enter from 0 to 720 minutes."
pub type ShiftHours = Int where 0 <= it <= 23, "Enter from 0 to 23 hours."
pub type Sixtieths = Int where 0 <= it <= 59, "Enter a number from 0 to 59."
pub type DayCount = Int where 1 <= it <= 366, "Enter from 1 to 366 days."

// How much later each shift starts than the one before.
pub data Drift { minutes: DriftMinutes, seconds: Sixtieths }

pub data ShiftLength { hours: ShiftHours, minutes: Sixtieths }
  where hours > 0 or minutes > 0, "A shift has to last at least a minute."

// The first shift starts when the clocks in `zone` show `first_date` and `first_start`.
pub data Timing {
  zone: Text,
  first_date: CalendarDate,
  first_start: ClockTime,
  drift: Drift,
  length: ShiftLength,
  day_count: DayCount,
}

pub data Campaign { name: CampaignName, specialties: Specialties, timing: Timing }
