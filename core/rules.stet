// The rules of NOTES.md, as the claims state them. Nothing here is shared with the code.

import ./click { Click }
import ./settings { Settings }

// Whether a click has the marks of an echo of an earlier one.
pub spec fn trails(click: Click, earlier: Click, settings: Settings) -> Bool {
  click.time_us <= earlier.time_us + settings.max_echo_delay_us
    and (click.difference_us - earlier.difference_us).abs() <= settings.max_echo_shift_us
    and click.strength_db - earlier.strength_db <= settings.max_echo_gain_db
}
