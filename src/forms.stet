// The forms that a fault can take. A trial's number doesn't spell them out, since they follow from
// the version of the file that each fault strikes. A client may cope with one and not another.
import ./attachments { Attachment }
import ./downloads
import ./frames
import ./trials { Fault, Trial }

pub type Form =
  | in_line    // Some of a line arrives, but not its ending.
  | in_bytes   // At least one of a piece's bytes arrives.
  | same_size  // The new version is as large as the old.
  | new_size
  | only  // The fault has just one form.

pub fn forms_of(fault: Fault) -> List<Form> {
  match fault.kind {
    :cut => if fault.stage.is_file_line() { [:in_line] } else { [:in_line, :in_bytes] }
    :replace => [:same_size, :new_size]
    :damage | :repeat => [:only]
  }
}

// The form that one of a trial's faults takes. A cut just before or after a line has none.
pub fn form_in(trial: Trial, fault: Fault) -> Form? {
  (struck, position) = downloads.place_of(trial, fault)
  match fault.kind {
    :cut => form_of_cut(frames.cut_frame(struck, position, fault))
    :replace => {
      successor = Attachment(struck.file, struck.version + 1)
      if successor.size() == struck.size() { :same_size } else { :new_size }
    }
    :damage | :repeat => :only
  }
}

fn form_of_cut(sent: [u8]) -> Form? {
  if sent.is_empty() { return none }
  ending = sent.find('\n') else return :in_line
  if ending + 1 < sent.size { :in_bytes } else { none }
}
