// Where a notice has got to. It's always worked out, and never saved.
import ./notice { Notice }
import ./state { Publication }

// A notice at any of the first five may also have an earlier pair on the public page.
pub type Stage =
  | reconcile
  | into_welsh
  | into_english
  | ready
  | scheduled
  | published
  | ended
  | archived

pub fn of(notice: Notice, publication: Publication?) -> Stage {
  // Nothing is called published unless visitors see its latest agreed words.
  claim if result is :published {
    notice.job() is none and publication?.pair == notice.agreement?.pair
  }

  // The board's lanes and a notice's banner come from this.
  claim (result is :archived) == notice.is_archived
  claim notice.is_archived or match (notice.welsh.is_edited, notice.english.is_edited) {
    (true, true) => result is :reconcile
    (true, false) => result is :into_english
    (false, true) => result is :into_welsh
    (false, false) => result is :ready | :scheduled | :published | :ended
  }

  if notice.is_archived { return :archived }
  match notice.job() {
    some(:reconcile) => :reconcile
    some(:translate(:welsh)) => :into_welsh
    some(:translate(:english)) => :into_english
    none if is_up(notice, publication) => :published
    none if notice.times.up is not none => :scheduled
    none => if notice.is_ended { :ended } else { :ready }
  }
}

fn is_up(notice: Notice, publication: Publication?) -> Bool {
  publication is some(up) and up.pair == notice.agreement?.pair and up.topic == notice.details.topic
}
