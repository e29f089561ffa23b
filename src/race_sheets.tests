import server/scenarios { kill, start }
import ./club { february, set_up_club, summer }
import ./main { play }
import ./races

with scenarios

const finishes: [Str] = ["1:01:00", "0:57:30", "1:03:30", "DNF"]

test "a race's mistakes are explained" {
  play(() => {
    club = set_up_club()
    _ = club.rory.enter_race(club.sheet("Opener", february(6), 5, finishes))
    sheet = club.sheet("Second", february(7), 5, finishes)
    mistakes = [
      (Sheet { ..sheet, start: february(28) + 48h }, "That's in the future."),
      (Sheet { ..sheet, start: Moment.epoch() - 1h }, "Check the year."),
      (Sheet { ..sheet, start: february(6) }, "Tern is already in Opener"),
      (Sheet { ..sheet, distance: 500 }, "Tern can't have sailed that far"),
      (Sheet { ..sheet, lines: sheet.lines + sheet.lines }, "Tern is listed twice."),
      (Sheet { ..sheet, lines: [] }, "Enter a result for at least one boat."),
    ]

    for (mistake, message) in mistakes {
      expect club.rory.enter_race(mistake) fails e and e.message.starts_with(message)
    }
  })
}

test "a finish that's still to come is refused, on a new sheet or in a correction" {
  play(() => {
    // It's just after 09:00, and the race began at 08:00.
    (club, today) = (set_up_club(), february(28) + 21h)
    by_the_clock = club.sheet("Dawn", today, 5, ["8:55:00", "8:52:30", "", ""])
    expect club.rory.enter_race(by_the_clock) fails e
      and e.message.starts_with("Tern can't have finished yet.")

    id = club.rory.enter_race(club.sheet("Dawn", today, 5, ["1:00:00", "0:52:30", "DNF", ""]))
    expect club.admin.change_race(id, sheet => sheet.start = today + 1m) fails e
      and e.message.starts_with("Tern can't have finished yet.")
  })
}

test "once a boat has raced, a race officer can't change its handicap or delete it" {
  play(() => {
    club = set_up_club()
    club.admin.change_boat(club.tern, boat => boat.first_handicap = 123)
    race_id = club.rory.enter_race(club.sheet("Opener", february(6), 5, finishes))
    expect club.admin.change_boat(club.tern, boat => boat.first_handicap = 126) fails e
      and e.message == "Tern has raced, so only an appeal can change its handicap."

    expect club.admin.delete_boat(club.tern) fails e
      and e.message == "Tern has raced, so it stays in the results. Retire it instead."
    expect club.admin.send(Server.races.results(race_id)).placings.map(it => it.handicap)
      == [90, 123, 150, 180]
  })
}

test "a boat that's taken off a race can't be put back under another first handicap" {
  play(() => {
    club = set_up_club()
    race_id = club.rory.enter_race(club.sheet("Opener", february(6), 5, finishes))
    finish = TypedFinish.read("1:01:00")
    club.admin.change_race(race_id, sheet => sheet.lines[0].finish = none)
    club.admin.change_boat(club.tern, boat => boat.first_handicap = 180)
    club.admin.change_race(race_id, sheet => sheet.name = "First")
    expect club.admin.change_race(race_id, sheet => sheet.lines[0].finish = finish) fails e
      and e.message.starts_with("A boat can only be put back under the handicap that it had")

    club.admin.change_boat(club.tern, boat => boat.first_handicap = 120)
    club.admin.change_race(race_id, sheet => sheet.lines[0].finish = finish)
    expect club.admin.send(Server.races.results(race_id)).placings.map(it => (it.boat, it.handicap))
      == [("Skua", 90), ("Gannet", 150), ("Tern", 120), ("Puffin", 180)]
  })
}

test "a retired boat is left off new sheets, but stays on those that it's in" {
  play(() => {
    club = set_up_club()
    race_id =
      club.rory.enter_race(club.sheet("Opener", february(6), 5, ["1:01:00", "0:57:30", "", ""]))
    for id in [club.skua, club.puffin] {
      club.admin.change_boat(id, boat => boat.is_retired = true)
    }

    expect club.admin.send(Server.race_sheets.blank_lines()).map(it => it.boat_id)
      == [club.tern, club.gannet]
    expect club.admin.send(Server.race_sheets.to_edit(race_id)).sheet.lines.map(it => it.boat_id)
      == [club.tern, club.skua, club.gannet]
  })
}

test "a race that someone has corrected isn't overwritten or deleted from an old screen" {
  play(() => {
    club = set_up_club()
    race_id = club.rory.enter_race(club.sheet("Opener", february(6), 5, finishes))
    seen = club.rory.send(Server.race_sheets.to_edit(race_id))
    club.admin.change_race(race_id, sheet => sheet.distance = 5.5)
    renaming = Edit.of(seen.sheet, Sheet { ..seen.sheet, name: "First" })
    expect club.rory.send(Server.race_sheets.update(race_id, renaming)) fails _
    expect club.rory.send(Server.race_sheets.delete(Seen.of(seen))) fails e
      and e.code == "changed_elsewhere"
    expect club.admin.send(Server.races.list())[0].distance == 5.5
  })
}

test "an earlier season's races are closed" {
  play(() => {
    club = set_up_club()
    race_id = club.rory.enter_race(club.sheet("Opener", february(6), 5, finishes))
    seen = club.admin.send(Server.race_sheets.to_edit(race_id))
    club.admin.start_season(summer)
    expect not club.admin.send(Server.races.results(race_id)).may_edit
    expect club.admin.send(Server.race_sheets.delete(Seen.of(seen))) fails e
      and e.message == "That race's season is over, so its results are final."
    expect club.admin.send(
      Server.race_sheets.update(race_id, Edit.of(seen.sheet, seen.sheet))
    ) fails _
  })
}

test "a race is saved once, even if it's sent again after the server is killed" {
  play(() => {
    club = set_up_club()
    same_call = club.rory.client.with_header("idempotency-key", "opener")
    adding = Server.race_sheets.add(club.sheet("Opener", february(6), 5, finishes))
    id = same_call.send(adding)
    kill()
    start([])
    expect same_call.send(adding) == id
    expect club.admin.send(Server.races.list()).size == 1
  })
}
