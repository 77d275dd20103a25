// The cells that can be typed into, and how what's typed is read.
import unicode
import ./plan { Millis, Plan, Station, Step }
import ./rules { exists_in, stations_exist }

pub type Field =
  | pickup(row: Size)
  | destination(row: Size)
  | name(chamber: Size)
  | step(chamber: Size)
  | process(chamber: Size)
  | max_wait(chamber: Size)
  | travel(from: Station, to: Station)
  | pick
  | place

pub table Refusal | message: Str {
  not_a_time      | "Type whole milliseconds, as in 1500, or seconds, as in 1.5s."
  too_long        | "A time can be at most 999,999,999 ms."
  not_a_step      | "A step is a whole number from 1 to 999,999,999."
  no_station      | "No station's name begins like that."
  many_stations   | "More than one station's name begins like that."
  name_taken      | "Another station has that name."
  unreadable_name | "A name needs something visible, and no control characters."
  formula_name    | "A name can't begin with =, +, - or @, which spreadsheets take for a formula."
}

// Names are cut short if the label would be wider than `width` columns.
pub fn Field.label(self, plan: Plan, width: Int) -> Text {
  match self {
    :pickup(row) => "Move {row + 1} from"
    :destination(row) => "Move {row + 1} to"
    :name(_) => "Name"
    :step(chamber) => chamber_label(plan.chambers[chamber].name, " step", width)
    :process(chamber) => chamber_label(plan.chambers[chamber].name, " process time", width)
    :max_wait(chamber) => chamber_label(plan.chambers[chamber].name, " max wait (or none)", width)
    :travel(from, to) => trip_label(plan.name_of(from), plan.name_of(to), width)
    :pick => "Time to pick a wafer"
    :place => "Time to place a wafer"
  }
}

fn chamber_label(name: Str, value: Str, width: Int) -> Text {
  unicode.truncate(name, width - value.size) + value
}

// Each name gets half of the room, and whatever the other doesn't need.
fn trip_label(from: Str, to: Str, width: Int) -> Text {
  room = width - "Travel from  to ".size
  first = unicode.truncate(from, max(room / 2, room - unicode.display_width(to)))
  "Travel from {first} to {unicode.truncate(to, room - unicode.display_width(first))}"
}

// `field` is none on a cell that can't be typed into. A digit counts even there, so that the user
// is told. On a time or a step, a point or a sign has to count too, even if the text will be
// refused, or the digits after it would be read as another number.
pub fn begins_typing(key: Char, field: Field?) -> Bool {
  if key is '0'..='9' { return true }
  if field is none | some(:pickup(_) | :destination(_) | :name(_)) { return false }
  if key is 'n' | 'N' { return field is some(:max_wait(_)) }  // for "none"
  not (unicode.is_letter(key) or key is ' ' | '?' or key.is_unsafe_to_print())
}

pub fn Field.enter(self, edit plan: Plan, typed: Str) {
  require if self is :travel(from, to) { plan.has(from) and plan.has(to) } else { true }
  claim if stations_exist(old plan) { stations_exist(plan) }

  // Typing changes no travel time that's been entered in another cell.
  claim every trip, entered in (old plan).travel {
    self == :travel(trip.0, trip.1) or plan.travel.get(trip) == entered
  }

  text = unicode.trim(typed)
  match self {
    :pickup(row) => plan.moves[row].from = read_station(plan, text)
    :destination(row) => plan.moves[row].to = read_station(plan, text)
    :name(chamber) => {
      check_name(plan, text, chamber)
      plan.chambers[chamber].name = text
    }
    :step(chamber) => plan.chambers[chamber].step = read_step(text)
    :process(chamber) => plan.chambers[chamber].process = read_time(text)
    :max_wait(chamber) => plan.chambers[chamber].max_wait = if text.lower_ascii() == "none" {
      none
    } else {
      read_time(text)
    }
    :travel(from, to) => {
      time = read_time(text)
      plan.travel[(from, to)] = time

      // The way back usually takes as long.
      if not plan.travel.has((to, from)) { plan.travel[(to, from)] = time }
    }
    :pick => plan.pick = read_time(text)
    :place => plan.place = read_time(text)
  }
}

// Fails unless the chamber at this position, which may be a new one, can have this name.
pub fn check_name(plan: Plan, name: Str, chamber: Size) {
  key = unicode.name_key(name)
  if key.is_blank() or name.chars.any(c => c.is_unsafe_to_print()) { fail Refusal.unreadable_name }
  if key[0] is '=' | '+' | '-' | '@' { fail Refusal.formula_name }
  for station in plan.stations() {
    if station != :chamber(chamber) and unicode.name_key(plan.name_of(station)) == key {
      fail Refusal.name_taken
    }
  }
}

// Takes a whole name, or enough of its beginning to tell it from the others.
fn read_station(plan: Plan, text: Str) -> Station {
  claim if succeeds { exists_in(plan, result) }

  key = unicode.name_key(text)
  alike =
    plan.stations().filter(station => unicode.name_key(plan.name_of(station)).starts_with(key))
  if alike.first_where(station => unicode.name_key(plan.name_of(station)) == key) is some(exact) {
    return exact
  }

  if alike.size > 1 { fail Refusal.many_stations }
  alike.first() else fail Refusal.no_station
}

fn read_step(text: Str) -> Step {
  Step.of(text.to_int() else fail Refusal.not_a_step) else fail Refusal.not_a_step
}

// Reads 1500, 1,500, 1500 ms or 1.5s. Nothing is ever rounded.
fn read_time(text: Str) -> Millis {
  if text.strip_suffix("ms") is some(number) { return read_whole(number.trim_end()) }
  seconds = text.strip_suffix("s") else return read_whole(text)

  // 1,250s is 1.25 seconds to someone who writes decimal commas, and 1250 to others.
  if seconds.has(',') { fail Refusal.not_a_time }
  (whole, after_point) = seconds.trim_end().cut('.')
  fraction = after_point else "0"
  if not is_digits(fraction) or fraction[min(fraction.size, 3)..].bytes.any(c => c != '0') {
    fail Refusal.not_a_time
  }

  time = read_whole(whole) * 1000 + read_whole(fraction.first_bytes(3).pad_end(3, '0'))
  Millis.of(time) else fail Refusal.too_long
}

fn read_whole(text: Str) -> Millis {
  digits = text.replace(",", "")
  if not is_digits(digits) { fail Refusal.not_a_time }
  number = Millis.of(digits.to_int() else fail Refusal.too_long) else fail Refusal.too_long

  // Someone who types 1,5 means one and a half, so it mustn't be read as 15.
  if text != digits and text != number.with_commas() { fail Refusal.not_a_time }
  number
}

fn is_digits(text: Str) -> Bool { not text.is_empty() and text.bytes.all(c => c.is_digit()) }
