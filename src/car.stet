// A car that's in the yard for one job. If it comes back for another, it gets a new record.
import ./teardown { Teardown }

// A form shows the message that follows each `where`.
pub type Plate = Text
  where not it.is_blank() and it.char_count() <= 20,
    "Enter the number plate, in up to 20 characters."

pub type Vehicle = Text
  where not it.is_blank() and it.char_count() <= 60,
    "Enter the make and model, in up to 60 characters."

pub type Job = Text
  where not it.is_blank() and it.char_count() <= 120,
    "Say what the job is, in up to 120 characters."

pub data CarDetails { plate: Plate, vehicle: Vehicle, job: Job }

pub type Contact = Text where it.char_count() <= 60, "Keep it to 60 characters."

pub data Owner { name: Contact = "", phone: Contact = "" }

pub type FoundCount = Int where 1 <= it <= 99, "Enter a number of bolts from 1 to 99."

pub type FoundWhere = Text
  where not it.is_blank() and it.char_count() <= 100, "Say where, in up to 100 characters."

// Bolts that were found, and that belong to no piece that anyone knows of.
pub data LooseBolts { id: Text, count: FoundCount, place: FoundWhere, finder_id: Text }

// Finishing the teardown fixes the bolt counts, and lets pieces go back on.
pub type Stage = teardown | reassembly | signed_off | abandoned

pub data Car {
  details: CarDetails,
  booked_at: Moment,
  stage: Stage = :teardown,
  teardown: Teardown = Teardown {},
  loose_bolts: List<LooseBolts> = [],
  closed_at: Moment? = none,

  // Where a closed job reopens. It's false for any that was closed before this was recorded.
  was_closed_in_teardown: Bool = false,
}

pub fn Car.is_closed(self) -> Bool { @stage is :signed_off | :abandoned }

pub fn Car.closed(self, outcome: Stage, at: Moment) -> Car {
  Car { ..self, stage: outcome, closed_at: some(at), was_closed_in_teardown: @stage is :teardown }
}

pub fn Car.reopened(self) -> Car {
  stage: Stage = if @was_closed_in_teardown { :teardown } else { :reassembly }
  Car { ..self, stage, closed_at: none, was_closed_in_teardown: false }
}
