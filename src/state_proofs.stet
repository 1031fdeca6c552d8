// Proves that a request reaches its own campaign and no other. Nothing calls this code. It makes
// the same calls as `talk.respond`, so add any new request here too.
part of state

import ./campaigns { Assignment }
import ./runs { Action, Answer }

pub type Question =
  | follow
  | next
  | replay(Trial)
  | recheck(Trial)
  | act(serial: Size, action: Action)
  | report

// What the saved state tells a request.
type Reaction =
  | listed(List<Trial>)
  | assigned(Assignment)
  | added(Recheck)
  | answered(Answer)
  | shown(Campaign)
  | refused(Refusal)

fn reaction_to(edit state: State, key: Str, now: Moment, question: Question) -> Reaction {
  claim if result is :refused(reason) {
    has_grounds((old state).saved_under(key), question, reason)
  }

  {
    match question {
      :follow =>
        :listed(state.use_campaign(key, now, campaign => campaign.list_to_follow()).value())
      :next => :assigned(state.use_campaign(key, now, campaign => campaign.next()).value())
      :replay(trial) =>
        :assigned(state.use_campaign(key, now, campaign => campaign.replay(trial)).value())
      :recheck(trial) =>
        :added(state.use_campaign(key, now, campaign => campaign.recheck(trial)).value())
      :act(serial, action) =>
        :answered(state.use_campaign(key, now, campaign => campaign.answer(serial, action)).value())
      :report => :shown(state.campaign(key))
    }
  } catch refusal {
    :refused(refusal)
  }
}

// PROTOCOL.md's reasons for refusing a request that has a key.
spec fn has_grounds(saved: SavedCampaign?, question: Question, reason: Refusal) -> Bool {
  campaign = saved?.campaign else return reason is :unknown_key
  match question {
    :follow => reason is :full and campaign.has_too_much_to_hand_on()
    :next => reason is :full and campaign.reproductions.size >= 200
    :recheck(trial) => reason is :full and campaign.has_no_room_for(trial)
    :act(serial, _) =>
      reason is :expired_ticket and (serial != campaign.serial or campaign.run is none)
    :replay(_) | :report => false
  }
}

// Adding, changing or removing another key's campaign makes no difference, even to a refusal.
pub fn other_campaign_changes_no_reaction(
  edit state: State,
  key: Str,
  now: Moment,
  question: Question,
  other_key: Str,
  other: (Campaign, Moment)?,
) -> ProofOnly<Bool> fails nothing {
  claim result

  hidden = sha256.sha256(other_key)
  if hidden == sha256.sha256(key) { return proof_only(true) }

  var unchanged = copy state

  // allow(lost-edit): both requests have to start from the same campaign
  before = reaction_to(edit unchanged, key, now, question)
  match other {
    some((campaign, last_used)) =>
      state.campaigns.put(hidden, SavedCampaign { campaign, last_used })
    none => state.campaigns.remove(hidden)
  }

  after = reaction_to(edit state, key, now, question)
  proof_only(identical(before, after))
}

// The State passes on the campaign's answer, and keeps what the request did to the campaign.
pub fn answer_is_kept(
  edit state: State,
  key: Str,
  now: Moment,
  serial: Size,
  action: Action,
) -> ProofOnly<Bool> fails nothing {
  claim result

  var expected = state.campaign(key) catch _ { return proof_only(true) }
  answer = expected.answer(serial, action) catch _ { return proof_only(true) }
  given = state.use_campaign(key, now, campaign => campaign.answer(serial, action)) catch _ {
    return proof_only(false)
  }

  proof_only(given == :done(answer) and identical(state.saved_under(key)?.campaign, expected))
}

// Whatever its answer, FOLLOW leaves the old campaign as it was, and the list is that campaign's.
pub fn following_changes_nothing(edit state: State, key: Str, now: Moment) -> ProofOnly<Bool>
    fails nothing {
  claim result

  earlier = state.campaign(key) catch _ { return proof_only(true) }
  expected: Attempt<List<Trial>> = (:done(earlier.list_to_follow())) catch e { :refused(e) }
  given = state.use_campaign(key, now, campaign => campaign.list_to_follow()) catch _ {
    return proof_only(false)
  }

  proof_only(given == expected and identical(state.saved_under(key)?.campaign, earlier))
}

// The entry that RECHECK answers with is in the list that's saved.
pub fn added_entry_is_kept(
  edit state: State,
  key: Str,
  now: Moment,
  trial: Trial,
) -> ProofOnly<Bool> fails nothing {
  claim result

  attempt = state.use_campaign(key, now, campaign => campaign.recheck(trial)) catch _ {
    return proof_only(true)
  }

  :done(entry) = attempt else return proof_only(true)
  saved = state.campaign(key) catch _ { return proof_only(false) }
  proof_only(entry.trial == trial and saved.rechecks.entries.has(entry))
}
