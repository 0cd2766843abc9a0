// What the browser remembers between visits.
import json { Json }
import storage
import ./rules/days { Day }
import ./rules/diary { Diary }
import ./rules/score { Score }

// How long a minute of the afternoon takes, and how long the hand takes to rise in a pour.
pub table Pace | label: Str | minute: Duration | pour: Duration {
  slow         | "Slow"     | 3500ms           | 2200ms
  steady       | "Steady"   | 2s               | 1500ms
  brisk        | "Brisk"    | 1300ms           | 1200ms
}

pub Pace is Json

data Settings { pace: Pace = :steady, shows_hints: Bool = true, has_sound: Bool = true }
Settings is Json

live settings = storage.slot("settings", Settings {})

pub live pace = @settings.value.pace
pub live shows_hints = @settings.value.shows_hints
pub live has_sound = @settings.value.has_sound

pub fn set_pace(chosen: Pace) { @settings.change(it => it.pace = chosen) }

pub fn set_shows_hints(is_on: Bool) { @settings.change(it => it.shows_hints = is_on) }

pub fn set_has_sound(is_on: Bool) { @settings.change(it => it.has_sound = is_on) }

// These are kept under each day's name.
live best_scores = storage.slot("best", Map<Text, Score>())

pub fn best_score(day: Day) -> Score? { @best_scores.value.get(day.name) }

pub fn record(day: Day, score: Score) {
  @best_scores.change(it => if score >= (it.get(day.name) else score) { it[day.name] = score })
}

// This isn't a slot, since each tab plays its own afternoon and mustn't follow another's.
const diary_key = "afternoon"

pub fn diary() -> Diary? { json.try_decode<Diary>(try Storage.get(:local, diary_key)) }

// If this can't be stored, the last one goes too, or a reload would take back what has come since.
pub fn keep_diary(latest: Diary) {
  if not Storage.set(:local, diary_key, json.encode(latest)) { forget_diary() }
}

pub fn forget_diary() { _ = Storage.set(:local, diary_key, none) }
