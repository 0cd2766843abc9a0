// What the browser remembers between visits.
import json { Json }
import storage

// How long a minute of the afternoon takes, and how long the hand takes to rise in a pour.
pub table Pace | label: Str | minute: Duration | pour: Duration {
  slow         | "Slow"     | 3500ms           | 2200ms
  steady       | "Steady"   | 2s               | 1500ms
  brisk        | "Brisk"    | 1300ms           | 1200ms
}

pub Pace is Json

data Settings { pace: Pace = :steady, shows_hints: Bool = true }
Settings is Json

live settings = storage.slot("settings", Settings {})

pub live pace = @settings.value.pace
pub live shows_hints = @settings.value.shows_hints

pub fn set_pace(chosen: Pace) { @settings.change(it => it.pace = chosen) }

pub fn set_shows_hints(is_on: Bool) { @settings.change(it => it.shows_hints = is_on) }
