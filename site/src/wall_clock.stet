// The device's own time.
import ./rules/part { Minute }

pub fn now() -> Minute { Clock.now().ms() / 60_000 }
