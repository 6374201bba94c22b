// What engineers enter about a bridge.
import json { Json }

pub type Name = Text
  where not it.is_blank() and it.char_count() <= 100, "must have 1 to 100 characters"

pub type Centimeters = Int where 0 <= it <= 20_000
pub type MovingSeconds = Int where 1 <= it <= 3_600
pub type Allowance = Int where 0 <= it <= 1_000_000_000_000

pub data Plan is Json {
  name: Name,
  clearance_cm: Centimeters,  // The headroom under the bridge while it's down.
  raising_seconds: MovingSeconds,
  lowering_seconds: MovingSeconds,
  daily_allowance: Allowance,  // in vehicle-seconds
}
