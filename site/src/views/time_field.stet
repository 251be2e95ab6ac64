// Reads a field for a date and a time.
import widgets/toasts
import ../rules/part { Minute }

// A time's field takes years that a board's clock doesn't have, and then this says so.
pub fn minute_entered(moment: Moment?) -> Minute? {
  minute = Minute.of((try moment).ms().floor_div(60_000))
  if minute is none { toasts.show("Enter a time from 1970 to 9999.", kind: :error) }
  minute
}
