// Handles one connection. Nothing is sent until the change behind it is safely on disk.
import codec
import error
import net
import server/listener
import server/rate
import server/rules
import server/saved_state
import ./allowance
import ./campaigns { Assignment, Campaign, Refusal }
import ./downloads { Reply }
import ./frames
import ./protocol { Request }
import ./reports
import ./state { Attempt, State, database }
import ./trials { Trial }

const max_line_size = 256

pub const options: listener.Options = listener.Options {
  memory_per_connection: 256 << 10,  // A few copies of the largest piece.
  request_read_timeout: 30s,
  shutdown_timeout: 4s,
}

pub fn handle_connection(edit connection: listener.Connection) {
  claim before respond(request, _) {
    last protocol.parse returned some(parsed) and parsed == request
  }

  claim before respond(_, source) { last listener.Connection.source returned it and it == source }
  claim before frames.write(reply, _) {
    last respond returned :download(planned) and planned == reply
  }

  // Every request goes to `respond`, and one that it accepts is sent its answer and no refusal.
  claim after protocol.parse returned some(_) { respond called }
  claim before listener.Connection.send(_, bytes) {
    if last protocol.parse returned some(_) and last respond returned :lines(text) {
      bytes == "{text}\n"
    }
  }

  loop {
    connection.mark_idle()  // A shutdown doesn't wait for a connection that is between requests.
    line = connection.read_line(max_line_size)

    // A bad line closes the connection, since the client may be speaking some other protocol.
    request = protocol.parse(line) else return connection.send("ERR syntax\n")
    response = respond(request, connection.source()) catch e {
      match e {
        Refusal(reason) => Response.lines("ERR {reason.name}")
        error.Error(failure) => {
          Log.line("can't save a change: {failure}")
          return connection.send("ERR busy\n")
        }
      }
    }

    match response {
      :lines(text) => connection.send("{text}\n")
      :download(reply) => {
        // A cut is an orderly close. After a reset, chance would decide which bytes arrive.
        if frames.write(reply, frame => connection.send(frame)) is :close { return }
      }
    }
  }
}

type Response = lines(Text) | download(Reply)

// `source` stands for the client's address.
fn respond(request: Request, source: u64) -> Response {
  // Nothing is judged but what the client sent.
  claim before Campaign.answer(_, serial, action) {
    request is :act(ticket, sent) and serial == ticket.serial and action == sent
  }

  claim before Campaign.replay(_, trial) {
    request is :replay(_, number) and trials.from_number(number) == trial
  }

  claim before Campaign.recheck(_, trial) {
    request is :recheck(_, number) and trials.from_number(number) == trial
  }

  // A request opens no campaign but that of its own key, and a new key is all random.
  claim before State.use_campaign(_, key, _, _) { has_key(request, key) }
  claim before State.campaign(_, key) { has_key(request, key) }
  claim before State.join(_, key, _, _) {
    any Random.bytes(size) returned bytes { size == 16 and key == codec.hex(bytes) }
  }

  // A campaign starts with the list that the old one gave, or with none after JOIN.
  claim before State.join(_, _, _, list) {
    if request is :follow(_) {
      any Campaign.list_to_follow(_) returned given { list == given }
    } else {
      request is :join and list.is_empty()
    }
  }

  // Only JOIN and FOLLOW are limited, and each address has its own allowance.
  claim before rate.try_charge(_, name, _) { request is :join | :follow(_) and name == "{source}" }
  claim before State.join(_, _, _, _) { rate.try_charge returned some(_) }
  claim before rate.try_charge(_, _, _) { request is :join or change returned _ }

  // The allowance stays spent only if the client gets a key.
  claim if fails { not rate.try_charge returned some(_) or rate.refund called }
  claim if succeeds { rate.refund never called }

  // No request is refused before its campaign has had the chance to count it as use.
  claim if request is :follow(_) | :next(_) | :replay(_, _) | :recheck(_, _) | :act(_, _) {
    change called
  }

  // The client is told what the judge answered.
  claim if succeeds and request is :act(_, _) {
    any Campaign.answer(_, _, _) returned answer {
      match answer {
        :reply(reply) => result == :download(reply)
        :verdict(verdict) => result == :lines(protocol.verdict_line(verdict))
      }
    }
  }

  // This refuses nothing on its own account but a new campaign that's over the limit. Each edit
  // below says when it may refuse, and state_proofs.stet does the same for the saved state.
  claim if fails error.Error(_) {
    saved_state.Database.change failed or allowance.wait_for_room returned false
  }

  claim if fails Refusal(reason) {
    match request {
      :join => reason is :too_many and rate.try_charge returned none
      :follow(_) => (reason is :too_many and rate.try_charge returned none)
        or any change(_, _) failed Refusal(it) { it == reason }
      :report(_) => reason is :unknown_key and State.campaign failed
      else => any change(_, _) failed Refusal(it) { it == reason }
    }
  }

  // Nor is a refusal passed off as a reply.
  claim if succeeds and request is :next(key) | :replay(key, _) {
    any change<Assignment>(_, _) returned given {
      result == :lines(protocol.trial_line(key, given))
    }
  }

  claim if succeeds and request is :recheck(_, _) {
    any Campaign.recheck(_, _) returned entry { result == :lines(reports.recheck_line(entry)) }
  }

  claim if succeeds and request is :report(_) {
    any State.campaign(_, _) returned campaign { result == :lines(reports.report(campaign)) }
  }

  claim if succeeds and request is :join | :follow(_) {
    result is :lines(text) and text.starts_with("KEY ")
  }

  match request {
    :join => start_campaign([], source)
    :follow(key) => {
      // This comes before the limit. So it counts as use of the old campaign whatever the answer,
      // and an unknown key spends nothing.
      list = change(key, campaign => {
        claim identical(campaign, old campaign)
        claim if fails { fails :full and campaign.has_too_much_to_hand_on() }

        campaign.list_to_follow()
      })

      start_campaign(list, source)
    }
    :next(key) => {
      assignment = change(key, campaign => {
        claim if fails { fails :full and (old campaign).reproductions.size >= 200 }

        campaign.next()
      })

      :lines(protocol.trial_line(key, assignment))
    }
    :replay(key, number) => {
      assignment = change(key, campaign => {
        claim if fails { fails :unknown_trial and trials.from_number(number) is none }

        campaign.replay(trials.from_number(number) else fail Refusal.unknown_trial)
      })

      :lines(protocol.trial_line(key, assignment))
    }
    :recheck(key, number) => {
      entry = change(key, campaign => {
        claim if fails {
          if trials.from_number(number) is some(trial) {
            fails :full and (old campaign).has_no_room_for(trial)
          } else {
            fails :unknown_trial
          }
        }

        claim if fails { identical(campaign, old campaign) }

        campaign.recheck(trials.from_number(number) else fail Refusal.unknown_trial)
      })

      :lines(reports.recheck_line(entry))
    }
    :act(ticket, action) => {
      answer = change(ticket.key, campaign => {
        claim if fails {
          fails :expired_ticket
            and (ticket.serial != (old campaign).serial or (old campaign).run is none)
        }

        campaign.answer(ticket.serial, action)
      })

      match answer {
        :reply(reply) => :download(reply)
        :verdict(verdict) => :lines(protocol.verdict_line(verdict))
      }
    }
    :report(key) => :lines(reports.report(database.state().campaign(key)))
  }
}

fn start_campaign(list: [Trial], source: u64) -> Response {
  key = codec.hex(Random.bytes(16))
  allowance.spend(source, () => {
    database.change(rules.no_caller(), (state, tx) => state.join(key, tx.now, list))
  })

  :lines("KEY {key}")
}

spec fn has_key(request: Request, key: Str) -> Bool {
  match request {
    :join => false
    :follow(given) | :next(given) | :replay(given, _) | :recheck(given, _) | :report(given) =>
      given == key
    :act(ticket, _) => ticket.key == key
  }
}

// Edits a campaign, and waits until that's on disk. So even after a crash, the server never takes
// a piece that it sent for one that it didn't.
fn change<T: Copy + Owned>(
  key: Str,
  make_edit: pure fn(edit Campaign) -> T fails Refusal uses nothing,
) -> T {
  claim if fails { saved_state.Database.change failed or Attempt.value failed }

  attempt = database.change(rules.no_caller(), (state, tx) => {
    claim if fails { fails :unknown_key and State.use_campaign failed }

    state.use_campaign(key, tx.now, make_edit)
  })

  attempt.value()
}

// The listener calls this whenever a connection ends, unless handle_connection returned normally.
pub fn send_goodbye(socket: net.Conn, reason: listener.EndReason) {
  match reason {
    :full => _ = Net.write(socket, "ERR busy\n")
    :too_long => _ = Net.write(socket, "ERR syntax\n")
    :draining | :idle | :stopped(_) | :closed | :aborted => {}
  }
}
