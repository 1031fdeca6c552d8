// The claims about `respond`, with a function for each subject. Nothing calls these. Each does
// nothing but call `respond`, so its claims hold for every request.
part of talk

import server/rate
import ./campaigns { Assignment }

pub fn passes_on_what_was_sent(request: Request, source: u64) -> Response {
  // Nothing is judged but what the client sent.
  claim before Campaign.answer(_, serial, action) {
    request is :act(ticket, sent) and serial == ticket.serial and action == sent
  }

  claim before Campaign.replay(_, trial) {
    request is :replay(_, number) and trials.from_number(number) == trial
  }

  claim before Campaign.recheck(_, trial) {
    request is :recheck(_, number) and trials.from_number(number) == trial
  }

  // A campaign starts with the list that the old one gave, or with none after JOIN.
  claim before State.join(_, _, _, list) {
    if request is :follow(_) {
      any Campaign.list_to_follow(_) returned given { list == given }
    } else {
      request is :join and list.is_empty()
    }
  }

  respond(request, source)
}

pub fn keeps_to_its_own_key(request: Request, source: u64) -> Response {
  // A request opens no campaign but that of its own key, and a new key is all random.
  claim before State.use_campaign(_, key, _, _) { has_key(request, key) }
  claim before State.campaign(_, key) { has_key(request, key) }
  claim before State.join(_, key, _, _) {
    any Random.bytes(size) returned bytes { size == 16 and key == codec.hex(bytes) }
  }

  respond(request, source)
}

spec fn has_key(request: Request, key: Str) -> Bool {
  match request {
    :join => false
    :follow(given) | :next(given) | :replay(given, _) | :recheck(given, _) | :report(given) =>
      given == key
    :act(ticket, _) => ticket.key == key
  }
}

pub fn limits_only_new_campaigns(request: Request, source: u64) -> Response {
  // Only JOIN and FOLLOW are limited, and each address has its own allowance.
  claim before rate.try_charge(_, name, _) { request is :join | :follow(_) and name == "{source}" }
  claim before State.join(_, _, _, _) { rate.try_charge returned some(_) }
  claim before rate.try_charge(_, _, _) { request is :join or change returned _ }

  // The allowance stays spent only if the client gets a key.
  claim if fails { not rate.try_charge returned some(_) or rate.refund called }
  claim if succeeds { rate.refund never called }

  respond(request, source)
}

pub fn refuses_only_with_grounds(request: Request, source: u64) -> Response {
  // It refuses nothing on its own account but a new campaign that's over the limit. Each edit in
  // talk.stet says when it may refuse, and state_proofs.stet does the same for the saved state.
  claim if fails error.Error(_) {
    saved_state.Database.change failed or allowance.wait_for_room returned false
  }

  claim if fails Refusal(reason) {
    match request {
      :join => reason is :too_many and rate.try_charge returned none
      :follow(_) => (reason is :too_many and rate.try_charge returned none)
        or any change(_, _) failed Refusal(it) { it == reason }
      :report(_) => reason is :unknown_key and State.campaign failed
      else => any change(_, _) failed Refusal(it) { it == reason }
    }
  }

  // No request is refused before its campaign has had the chance to count it as use.
  claim if request is :follow(_) | :next(_) | :replay(_, _) | :recheck(_, _) | :act(_, _) {
    change called
  }

  respond(request, source)
}

pub fn replies_with_what_it_got(request: Request, source: u64) -> Response {
  // The client is told what the judge answered.
  claim if succeeds and request is :act(_, _) {
    any Campaign.answer(_, _, _) returned answer {
      match answer {
        :reply(reply) => result == :download(reply)
        :verdict(verdict) => result == :lines(protocol.verdict_line(verdict))
      }
    }
  }

  // No refusal is passed off as a reply.
  claim if succeeds and request is :next(key) | :replay(key, _) {
    any change<Assignment>(_, _) returned given {
      result == :lines(protocol.trial_line(key, given))
    }
  }

  claim if succeeds and request is :recheck(_, _) {
    any Campaign.recheck(_, _) returned entry { result == :lines(reports.recheck_line(entry)) }
  }

  claim if succeeds and request is :report(_) {
    any State.campaign(_, _) returned campaign { result == :lines(reports.report(campaign)) }
  }

  claim if succeeds and request is :join | :follow(_) {
    result is :lines(text) and text.starts_with("KEY ")
  }

  respond(request, source)
}
