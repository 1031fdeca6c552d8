// Tells the forms of a trial's faults from the bytes that are sent, in PROTOCOL.md's words. It
// mustn't use the server's own idea of a form, since that's what it checks.
import ./downloads { Download, Reply }
import ./frames
import ./helpers { judged_faults }
import ./trials { Fault, Trial }

pub data Sighting { fault: Fault, form: Text }

// What a client has to get through before it has passed this pair.
pub fn sightings_of(fault: Fault) -> List<Sighting> {
  forms: List<Text> = match fault.kind {
    :cut if fault.stage is :opening | :resume => ["in_line"]
    :cut => ["in_line", "in_bytes"]
    :replace => ["same_size", "new_size"]
    :damage | :repeat => ["only"]
  }

  forms.map(form => Sighting { fault, form })
}

// The forms that a client meets in this trial.
pub fn sightings_in(trial: Trial) -> List<Sighting> {
  var download = Download(trial), replies = List<Reply>(), seen = List<Sighting>()
  while not download.is_complete() { replies.push(download.reply_to(none)) }

  for at, reply in replies {
    fault = reply.fault else continue
    form: Text = match fault.kind {
      :cut => match last_frame(reply).cut('\n') {
        (line, none) if not line.is_empty() => "in_line"
        (_, some(bytes)) if not bytes.is_empty() => "in_bytes"
        else => continue
      }
      :replace => if size_in(reply) == size_in(replies[at + 1]) { "same_size" } else { "new_size" }
      :damage | :repeat => "only"
    }

    seen.push(Sighting { fault, form })
  }

  seen
}

// Those of them that have no replacement after them.
pub fn judged_sightings(trial: Trial) -> List<Sighting> {
  sightings_in(trial).filter(it => judged_faults(trial).has(it.fault))
}

// This leaves out the whole pieces, which take time and show no form.
fn frames_of(reply: Reply) -> List<List<u8>> {
  var sent = List<List<u8>>()
  _ = frames.write(Reply { ..reply, start: reply.stop }, frame => sent.push(copy frame))
  sent
}

fn last_frame(reply: Reply) -> List<u8> { frames_of(reply).last() else panic("nothing was sent") }

// The size that the reply's FILE line has when no fault spoils it.
fn size_in(reply: Reply) -> Text {
  line = frames_of(Reply { ..reply, fault: none })[0].utf8_lossy()
  ["FILE", _, size, ..] = line.words().list() else panic("not a FILE line: {line}")
  size
}
