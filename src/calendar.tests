// For scenes that count their days from an appeal's lodging.
import calls { Edit }
import server/scenarios { checkpoint, wait }
import ./appeals { Hearing, Status }
import ./sailors { Sailor }
import ./two_boats { TwoBoats, set_up_two_boats, timed }
import ./deferring

// An appeal of Tern's handicap.
pub data Lodged { club: TwoBoats, id: Text, at: Moment }

pub fn Lodged.new(club: TwoBoats, by: Sailor) -> Lodged {
  id = by.lodge(club.tern)
  Lodged { club, at: by.hearing(id).summary.lodged_at, id }
}

// Ann appeals her own boat, so voting opens at once.
pub fn open_for_voting() -> Lodged {
  club = set_up_two_boats(timed)
  Lodged(club, by: club.ann)
}

// The same, after Bo, Cy and Di, or the first of them, have named these figures.
pub fn with_votes(figures: [Int]) -> Lodged {
  appeal = open_for_voting()
  TwoBoats { bo, cy, di, .. } = appeal.club
  for i, change in figures { [bo, cy, di][i].vote(appeal.id, change) }
  appeal
}

pub fn Lodged.day(self, number: Int) -> Moment { @at + 24h * number }
pub fn Lodged.hearing(self) -> Hearing { @club.ann.hearing(@id) }
pub fn Lodged.status(self) -> Status { @hearing().summary.status }
pub fn Lodged.handicap(self) -> Int { @club.ann.handicap_of(@club.tern) }

pub fn Lodged.set_date(self, date: Moment?, by: Sailor) {
  _ = by.send(Server.deferring.set_date(@id, Edit.of(@hearing().deferral?.until, date)))
}

// Has Admin set the "Applies from" date.
pub fn Lodged.defer(self, until: Moment) { @set_date(until, by: @club.admin) }

pub fn server_time() -> Moment { Moment.from_ms(checkpoint().at) }
pub fn wait_until(time: Moment) { wait(time - server_time(), jumps: 2) }

// A scene's steps take a little time.
pub fn is_just_after(time: Moment?, due: Moment) -> Bool {
  time is some(at) and due <= at < due + 5s
}
