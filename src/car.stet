// A car that's in the yard for one job. If it comes back for another, it gets a new record.
import unicode
import ./teardown { Teardown }

// A form shows the message that follows each `where`.
pub type Plate = Text
  where not it.is_blank() and it.char_count() <= 20,
    "Enter the number plate, in up to 20 characters."

pub type Vehicle = Text
  where not it.is_blank() and it.char_count() <= 60,
    "Enter the make and model, in up to 60 characters."

pub type Job = Text
  where not it.is_blank() and it.char_count() <= 120,
    "Say what the job is, in up to 120 characters."

pub data CarDetails { plate: Plate, vehicle: Vehicle, job: Job }

pub type Contact = Text where it.char_count() <= 60, "Keep it to 60 characters."

pub data Owner { name: Contact = "", phone: Contact = "" }

pub type FoundCount = Int where 1 <= it <= 99, "Enter a number of bolts from 1 to 99."

pub type Place = Text
  where not it.is_blank() and it.char_count() <= 100, "Say where, in up to 100 characters."

// Bolts that were found, and that belong to no piece that anyone knows of.
pub data LooseBolts { id: Text, count: FoundCount, place: Place, finder_id: Text }

// Finishing the teardown fixes the bolt counts, and lets pieces go back on.
pub type Stage = teardown | reassembly | signed_off | abandoned

pub data Car {
  details: CarDetails,
  booked_at: Moment,
  stage: Stage = :teardown,
  teardown: Teardown = Teardown {},
  loose_bolts: List<LooseBolts> = [],
  closed_at: Moment? = none,

  // Where a closed job reopens. It's false for any that was closed before this was recorded.
  was_closed_in_teardown: Bool = false,
}

pub fn Car.is_closed(self) -> Bool { @stage is :signed_off | :abandoned }

pub fn Car.closed(self, outcome: Stage, at: Moment) -> Car {
  Car { ..self, stage: outcome, closed_at: some(at), was_closed_in_teardown: @stage is :teardown }
}

pub fn Car.reopened(self) -> Car {
  stage: Stage = if @was_closed_in_teardown { :teardown } else { :reassembly }
  Car { ..self, stage, closed_at: none, was_closed_in_teardown: false }
}

// Only a plate's letters and digits count, in either case, so "GR 4521-09" and "gr.4521/09" are the
// same. Unicode calls a few characters that can't be seen letters, and those don't count.
pub fn plate_key(plate: Str) -> Text {
  var key = ""
  for char in unicode.nfc(unicode.upper(plate)).chars {
    if unicode.is_default_ignorable(char) { continue }
    if unicode.is_letter(char) or unicode.is_digit(char) { key.push_char(char) }
  }

  key
}

expect plate_key(" gr 4521-09") == plate_key("GR452109")
expect plate_key("GR 4521-09") != plate_key("GR 4521-19")
expect plate_key("\u{200e}GR\u{a0}4521\u{2011}09\t") == "GR452109"
expect plate_key("GR 4521\u{2013}09") == "GR452109"
