// The weekends that planners have put machines on.
import time
import server/store
import ./machines { Machine }

pub type Saturday = time.Date where it.weekday() == 6

pub type Weekend = saturday(Saturday) | undated

// Reads "2027-03-06" or "none".
pub fn Weekend.parse(text: Str) -> Weekend? {
  if text == "none" { return :undated }
  :saturday(try Saturday.of(try time.Date.parse(text)))
}

pub Weekend is Shown {
  fn text(self) -> Text {
    match self {
      :saturday(date) => "{date}"
      :undated => "none"
    }
  }
}

// The Saturdays come first, by date.
pub fn Weekend.is_before(self, other: Weekend) -> Bool {
  match (self, other) {
    (:saturday(date), :saturday(others)) => date < others
    (:saturday(_), :undated) => true
    (:undated, _) => false
  }
}

pub type Dates { pub readonly rows: store.Table<Machine, Saturday> = store.Table() }

pub Dates is store.Tables

pub fn Dates.new() -> Dates { Dates {} }

pub fn Dates.of(self, machine: Machine) -> Weekend {
  if @rows.get(machine) is some(date) { :saturday(date) } else { :undated }
}

pub fn Dates.put(edit self, machines: [Machine], weekend: Weekend) {
  // All of them move, and nobody else does.
  claim every machine: Machine {
    @of(machine) == if machines.has(machine) { weekend } else { (old self).of(machine) }
  }

  for machine in machines {
    match weekend {
      :saturday(date) => @rows.put(machine, date)
      :undated => @rows.remove(machine)
    }
  }
}
