// Draws what happens during an appeal, and compares its votes, its ending, its mail and when its
// adjustment applies with a slow model. The model is written from the rules in NOTES.md, and counts
// down in half days.
import random
import server/scenarios { kill, start }
import ./appeals { Status }
import ./calendar { Lodged, wait_until }
import ./club { february }
import ./main { play }
import ./notices { Post }
import ./sailors { Sailor }
import ./seasons { Settings }
import ./two_boats { TwoBoats, set_up_two_boats, timed }
import ./races

with scenarios

// Ann and Flo own Tern, and Rex appeals it. Gus is seated afterwards, so he waits for a place.
type Person = admin | ann | bo | cy | di | ed | flo | gus | rex

// A date is an hour past this many half days from the lodging, so that no step falls on it.
type Step =
  | half_day
  | restart
  | say_ready(Person)
  | vote(Person, Int)
  | unseat(Person)
  | set_date(Person, Int?)
  | swap_race

fn draw_step(edit rng: random.Rng) -> Step {
  voter = [Person.bo, :cy, :di, :ed, :gus][rng.below(5)]
  setter = [Person.admin, :admin, :admin, :rex, :bo][rng.below(5)]
  match rng.below(29) {
    0..=7 => :half_day
    8 => :restart
    9..=12 => :say_ready([Person.ann, :flo, :rex][rng.below(3)])
    13..=21 => :vote(voter, [-3, 0, 4, 6, 9, 12][rng.below(6)])
    22 => :unseat(voter)
    23 => :swap_race
    24..=27 => :set_date(setter, [-1, 0, 4, 9, 12, 12, 180][rng.below(7)])
    else => :set_date(setter, none)
  }
}

data Model {
  status: Status = :open,
  handicap: Int = 100,
  half_days: Int = 0,  // since the lodging
  date: Int? = none,
  to_reply: Int = 4,
  to_vote: Int = 6,
  awaited: List<Person> = [:ann, :flo],
  seats: List<Person> = [:bo, :cy, :di, :ed, :gus],
  has_race: Bool = true,
  votes: List<(Person, Int)> = [],  // earliest first
  mailed: List<Person> = [:ann, :flo],
}

fn Model.panel(self) -> List<Person> { @seats.filter(it => it != :gus or @seats.size <= 3) }
fn Model.is_paused(self) -> Bool { not @has_race or @panel().size < 3 }
fn Model.vote_of(self, voter: Person) -> Int? { @votes.last_where(it => it.0 == voter)?.1 }
fn Model.figures(self) -> List<Int> { @panel().filter_map(voter => @vote_of(voter)) }

// `handicap` is the one that has been decided, which may not be in force yet.
fn Model.coming(self) -> Int? {
  if @status is :adjusted and (try @date) >= @half_days { @handicap } else { none }
}

fn Model.in_force(self) -> Int {
  if @coming() is none { @handicap } else { 100 }
}

// Returns false if the step is refused.
fn Model.apply(edit self, step: Step) -> Bool {
  is_voting = @status is :open and @to_reply == 0
  match step {
    :half_day => {
      @half_days += 1
      if @status is :open { @count_down() }
    }
    :restart => {}
    :say_ready(person) => {
      if @status is not :open or is_voting or not @awaited.has(person) { return false }
      @awaited.retain(it => it != person)
      if @awaited.is_empty() { @open_vote() }
    }
    :vote(voter, change) => {
      if not is_voting or @is_paused() or not @panel().has(voter) { return false }
      @votes.push((voter, change))
      (figures, size) = (@figures(), @panel().size)
      if figures.size == size or figures.any(one => 2 * figures.count(it => it == one) > size) {
        @decide()
      }
    }
    :unseat(person) => {
      earlier = @panel()
      @seats.retain(it => it != person)
      if is_voting { @mailed += @panel().filter(it => not earlier.has(it)) }
      if is_voting and earlier.size >= 3 and @panel().size < 3 { @mailed += [Person.admin, :rex] }
    }
    :set_date(person, date) => {
      if @status is not :open or person != :admin { return false }
      if date is some(half_days) and not (0 <= half_days < 180) { return false }
      @date = date
    }
    :swap_race => @has_race = not @has_race
  }

  true
}

fn Model.open_vote(edit self) {
  @to_reply = 0
  @mailed += @panel()
  if @panel().size < 3 { @mailed += [Person.admin, :rex] }
}

fn Model.count_down(edit self) {
  if @to_reply > 0 {
    @to_reply -= 1
    if @to_reply == 0 { @open_vote() }
    return
  }

  @to_vote -= 1
  if @to_vote == 3 { @mailed += @panel().filter(voter => @vote_of(voter) is none) }
  if @to_vote > 0 { return }
  if @is_paused() or 2 * @figures().size <= @panel().size { @end(:expired) } else { @decide() }
}

// Moves the handicap a second at a time, for as long as most of the panel go along.
fn Model.decide(edit self) {
  (figures, size) = (@figures(), @panel().size)
  while 2 * figures.count(it => 100 + it > @handicap) > size { @handicap += 1 }
  while 2 * figures.count(it => 100 + it < @handicap) > size { @handicap -= 1 }
  @end(if @handicap == 100 { :unchanged } else { :adjusted })
}

fn Model.end(edit self, status: Status) {
  @status = status
  @mailed += [Person.ann, :flo, :rex]
}

fn member(club: TwoBoats, person: Person) -> Sailor {
  TwoBoats { admin, ann, bo, cy, di, ed, flo, gus, rex, .. } = club
  [admin, ann, bo, cy, di, ed, flo, gus, rex][Int(person)]
}

fn take_step(appeal: Lodged, step: Step) {
  club = appeal.club
  match step {
    :half_day => wait_until(calendar.server_time() + 12h)
    :restart => {
      kill()
      start([])
    }
    :say_ready(person) => member(club, person).say_ready(appeal.id)
    :vote(voter, change) => member(club, voter).vote(appeal.id, change)
    :unseat(person) => club.admin.unseat(member(club, person))
    :set_date(person, date) => appeal.set_date(
      date.map(half_days => appeal.at + 12h * half_days + 1h),
      by: member(club, person),
    )
    :swap_race => if club.oz.send(Server.races.list()).first() is some(race) {
      club.oz.delete_race(race.id)
    } else {
      _ = club.sail_race(february(6))
    }
  }
}

test "an appeal goes as the model's does, whatever happens and whenever" (seed: u32) {
  set_time_limit(5m)
  play(() => {
    club = set_up_two_boats(Settings { ..timed, days_to_reply: 2, days_to_vote: 3 })
    club.admin.change_boat(club.tern, boat => boat.owner_ids.push(club.flo.id))
    var model = Model {}, rng = random.new(seed), post = Post()
    appeal = Lodged(club, by: club.rex)
    club.admin.seat(club.gus)
    while model.status is :open or model.coming() is not none {
      step = draw_step(edit rng)
      if step is :restart { scenarios.wait(2s) }  // A mail that a crash cuts short is sent again.
      if model.apply(step) {
        take_step(appeal, step)
      } else {
        is_out_of_range = model.status is :open and step is :set_date(:admin, _)
        expect take_step(appeal, step) fails e
          and e.kind == if is_out_of_range { :invalid } else { :forbidden }
      }

      mailed = post.read(appeal).map(mail => Text(mail.cut(':').0))
      expect mailed == model.mailed.map(person => Text(person.name)).sorted()
      model.mailed = []
      expect (appeal.status(), appeal.handicap()) == (model.status, model.in_force())
      expect appeal.hearing().boat.coming?.handicap == model.coming()
    }
  })
}
