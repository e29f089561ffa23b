// When an appeal's voting opens and closes. It's worked out from the season's rules, which can't
// change once there's an appeal.
part of state

// An owner's word that they're ready for the vote.
pub data Ready { person_id: Text, at: Moment }

// How far an open appeal has got, and its next deadline.
pub type Stage = reply(until: Moment) | voting

// Those who owned the boat at the lodging, and aren't ready yet.
pub fn Appeal.awaited(self) -> List<Text> {
  @owners_when_lodged.filter(id => id != @appellant_id and not @ready.any(it => it.person_id == id))
}

fn Appeal.is_ready(self) -> Bool { not @owners_when_lodged.is_empty() and @awaited().is_empty() }

pub fn State.voting_opens(self, appeal: Appeal) -> Moment {
  in_full = appeal.lodged_at + 24h * @season(appeal.season).rules.days_to_reply
  if appeal.is_ready() {
    min(appeal.ready.last()?.at else appeal.lodged_at, in_full)
  } else {
    in_full
  }
}

pub fn State.stage(self, appeal: Appeal, now: Moment) -> Stage {
  // A clock that's set back doesn't stop a vote that had nobody to wait for.
  has_wait = @season(appeal.season).rules.days_to_reply > 0 and not appeal.is_ready()
  opens = @voting_opens(appeal)
  if has_wait and now < opens { :reply(opens) } else { :voting }
}
