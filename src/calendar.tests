// For scenes that count their days from an appeal's lodging.
import server/scenarios { checkpoint, wait }
import ./appeals { Hearing }
import ./club { Sailor }
import ./two_boats { TwoBoats, set_up_two_boats, timed }
import ./boats

// An appeal of Tern's handicap.
pub data Lodged { club: TwoBoats, id: Text, at: Moment }

pub fn Lodged.new(club: TwoBoats, by: Sailor) -> Lodged {
  id = by.lodge(club.tern)
  Lodged { club, at: by.client.send(Server.appeals.hearing(id)).summary.lodged_at, id }
}

pub fn Lodged.day(self, number: Int) -> Moment { @at + 24h * number }
pub fn Lodged.hearing(self) -> Hearing { @club.ann.client.send(Server.appeals.hearing(@id)) }
pub fn Lodged.handicap(self) -> Int { @club.ann.client.send(Server.boats.one(@club.tern)).handicap }

pub fn server_time() -> Moment { Moment.from_ms(checkpoint().at) }
pub fn wait_until(time: Moment) { wait(time - server_time(), jumps: 2) }
