// Handles one connection. Nothing is sent until the change behind it is safely on disk.
part talk_proofs

import codec
import error
import net
import server/listener
import server/rules
import server/saved_state
import ./allowance
import ./campaigns { Campaign, Refusal }
import ./downloads { Reply }
import ./frames
import ./protocol { Request, Ticket }
import ./reports
import ./runs { Action }
import ./state { Attempt, State, database }
import ./trials { Trial }

const max_line_size = 256

pub const options: listener.Options = listener.Options {
  memory_per_connection: 256 << 10,  // A few copies of the largest piece.
  request_read_timeout: 30s,
  shutdown_timeout: 4s,
}

pub fn handle_connection(edit connection: listener.Connection) {
  claim before respond(request, _) {
    last protocol.parse returned some(parsed) and parsed == request
  }

  claim before respond(_, source) { last listener.Connection.source returned it and it == source }
  claim before frames.write(reply, _) {
    last respond returned :download(planned) and planned == reply
  }

  // Every request goes to `respond`, and one that it accepts is sent its answer and no refusal.
  claim after protocol.parse returned some(_) { respond called }
  claim before listener.Connection.send(_, bytes) {
    if last protocol.parse returned some(_) and last respond returned :lines(text) {
      bytes == "{text}\n"
    }
  }

  loop {
    connection.mark_idle()  // A shutdown doesn't wait for a connection that is between requests.
    line = connection.read_line(max_line_size)

    // A bad line closes the connection, since the client may be speaking some other protocol.
    request = protocol.parse(line) else return connection.send("ERR syntax\n")
    response = respond(request, connection.source()) catch e {
      match e {
        Refusal(reason) => Response.lines("ERR {reason.name}")
        error.Error(failure) => {
          Log.line("can't save a change: {failure}")
          return connection.send("ERR busy\n")
        }
      }
    }

    match response {
      :lines(text) => connection.send("{text}\n")
      :download(reply) => {
        // A cut is an orderly close. After a reset, chance would decide which bytes arrive.
        if frames.write(reply, frame => connection.send(frame)) is :close { return }
      }
    }
  }
}

type Response = lines(Text) | download(Reply)

// `source` stands for the client's address. The claims about this are in talk_proofs.stet.
fn respond(request: Request, source: u64) -> Response {
  match request {
    :join => start_campaign([], source)
    :follow(key) => follow(key, source)
    :next(key) => next(key)
    :replay(key, number) => replay(key, number)
    :recheck(key, number) => recheck(key, number)
    :act(ticket, action) => act(ticket, action)
    :report(key) => :lines(reports.report(database.state().campaign(key)))
  }
}

fn start_campaign(list: [Trial], source: u64) -> Response {
  key = codec.hex(Random.bytes(16))
  allowance.spend(source, () => {
    database.change(rules.no_caller(), (state, tx) => state.join(key, tx.now, list))
  })

  :lines("KEY {key}")
}

fn follow(key: Str, source: u64) -> Response {
  // This comes before the limit. So it counts as use of the old campaign whatever the answer, and
  // an unknown key spends nothing.
  list = change(key, campaign => {
    claim identical(campaign, old campaign)
    claim if fails { fails :full and campaign.has_too_much_to_hand_on() }

    campaign.list_to_follow()
  })

  start_campaign(list, source)
}

fn next(key: Str) -> Response {
  assignment = change(key, campaign => {
    claim if fails { fails :full and (old campaign).reproductions.size >= 200 }

    campaign.next()
  })

  :lines(protocol.trial_line(key, assignment))
}

fn replay(key: Str, number: Size) -> Response {
  assignment = change(key, campaign => {
    claim if fails { fails :unknown_trial and trials.from_number(number) is none }

    campaign.replay(trials.from_number(number) else fail Refusal.unknown_trial)
  })

  :lines(protocol.trial_line(key, assignment))
}

fn recheck(key: Str, number: Size) -> Response {
  entry = change(key, campaign => {
    claim if fails {
      if trials.from_number(number) is some(trial) {
        fails :full and (old campaign).has_no_room_for(trial)
      } else {
        fails :unknown_trial
      }
    }

    claim if fails { identical(campaign, old campaign) }

    campaign.recheck(trials.from_number(number) else fail Refusal.unknown_trial)
  })

  :lines(reports.recheck_line(entry))
}

fn act(ticket: Ticket, action: Action) -> Response {
  answer = change(ticket.key, campaign => {
    claim if fails {
      fails :expired_ticket
        and (ticket.serial != (old campaign).serial or (old campaign).run is none)
    }

    campaign.answer(ticket.serial, action)
  })

  match answer {
    :reply(reply) => :download(reply)
    :verdict(verdict) => :lines(protocol.verdict_line(verdict))
  }
}

// Edits a campaign, and waits until that's on disk. So even after a crash, the server never takes
// a piece that it sent for one that it didn't.
fn change<T: Copy + Owned>(
  key: Str,
  make_edit: pure fn(edit Campaign) -> T fails Refusal uses nothing,
) -> T {
  claim if fails { saved_state.Database.change failed or Attempt.value failed }

  attempt = database.change(rules.no_caller(), (state, tx) => {
    claim if fails { fails :unknown_key and State.use_campaign failed }

    state.use_campaign(key, tx.now, make_edit)
  })

  attempt.value()
}

// The listener calls this whenever a connection ends, unless handle_connection returned normally.
pub fn send_goodbye(socket: net.Conn, reason: listener.EndReason) {
  match reason {
    :full => _ = Net.write(socket, "ERR busy\n")
    :too_long => _ = Net.write(socket, "ERR syntax\n")
    :draining | :idle | :stopped(_) | :closed | :aborted => {}
  }
}
