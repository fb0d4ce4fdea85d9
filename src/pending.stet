// Whether a show has a pending build, with its number and the key that it was sent under. The build
// itself is large, so it has a row of its own.
import server/store
import ./receipts { KeyedUpload }

pub type Pending {
  last_number: Size,  // This outlasts its build, since no number is used twice.
  waiting: Waiting?,
}

data Waiting { upload: KeyedUpload? }

pub Pending is store.Row

pub fn Pending.new() -> Pending { Pending { last_number: 0, waiting: none } }

// This is none unless a build is pending.
pub fn Pending.number(self) -> Size? {
  if @waiting is none { none } else { @last_number }
}

// This is none unless a build is pending that was sent under a key.
pub fn Pending.upload(self) -> KeyedUpload? { @waiting?.upload }

pub fn Pending.next_number(self) -> Int { @last_number + 1 }

// Returns this after a refused build has taken the place of any that's pending.
pub fn Pending.replaced(self, upload: KeyedUpload?) -> Pending {
  claim result.number() == @next_number() and result.upload() == upload
  claim result.next_number() == @next_number() + 1

  Pending { last_number: @next_number(), waiting: Waiting { upload } }
}

// Returns this after any build is accepted, or the pending one is discarded.
pub fn Pending.ended(self) -> Pending {
  claim result.number() is none and result.upload() is none
  claim result.next_number() == @next_number()

  Pending { ..self, waiting: none }
}

// Version 1 of a show had these three fields, and kept the key after its build had gone.
pub fn Pending.from_v1(refusals: Size, has_pending: Bool, last_refused: KeyedUpload?) -> Pending {
  claim result.next_number() == refusals + 1
  claim if has_pending {
    result.number() == refusals and result.upload() == last_refused
  } else {
    result.number() is none
  }

  waiting = if has_pending { some(Waiting { upload: last_refused }) } else { none }
  Pending { last_number: refusals, waiting }
}
