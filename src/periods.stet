// The period that's asked about, and the earlier ones that match it.
import ./minutes { Minute }
import ./scaled { scale }
import ./state { Server }

// How far apart matching periods are.
pub table Step | minutes: Int {
  hour         | 60
  day          | 24 * 60
  week         | 7 * 24 * 60
}

pub type EarlierCount = Int where 1 <= it <= 8

// A mean of any number of earlier periods loses nothing.
claim every periods: EarlierCount { scale % periods == 0 }

pub data Periods { from: Minute, minutes: Int, step: Step, earlier: EarlierCount }

pub fn Periods.earlier_starts(self) -> List<Minute> {
  claim result.size == @earlier
  claim every at, start in result { @from.number - start.number == (at + 1) * @step.minutes }

  List.filled_by(@earlier, back => @from.plus(-(back + 1) * @step.minutes))
}

pub fn Periods.has_in_service(self, server: Server) -> Bool {
  claim result == @is_served_by(server)

  for back in 0..=@earlier {
    if server.owes_any(@from.plus(-back * @step.minutes), @minutes) { return true }
  }

  false
}

// Whether the server is in service in some minute of the chosen period, or of an earlier one.
pub spec fn Periods.is_served_by(self, server: Server) -> Bool {
  opaque
  any back in 0..=@earlier {
    start = @from.number - back * @step.minutes
    end = server.until?.number else (start + @minutes)
    max(server.from.number, start) < min(end, start + @minutes)
  }
}

pub spec fn Periods.names_in_service(self, fleet: [(Text, Server)]) -> [Text] {
  fleet.filter(((_, server)) => @is_served_by(server)).map(((name, _)) => name)
}

// Whether `now` is in the chosen period, and `earlier` is the same minute of an earlier one.
pub spec fn Periods.matches(self, now: Minute, earlier: Minute) -> Bool {
  0 <= now.number - @from.number < @minutes
    and any back in 0..@earlier { now.number - earlier.number == (back + 1) * @step.minutes }
}
