// What's remembered of an accepted upload that had an `idempotency-key`. The store remembers a key
// only in the change of the request that sent it, but a settlement accepts someone else's upload,
// and keeping a refused build is a change that the store's keys don't cover.
import error
import sha256
import server/http { Request, Response, SignedIn }
import server/jobs
import server/private_rows { Private }
import server/saved_state
import server/store
import ./state { database, State }

// This is as long as the store remembers any other write's key.
const lifetime = 24h

type Digest = [u8; 32]

// An idempotency key belongs to the account or the build machine's key that sent it.
pub data Key is Ordered { sender: Text, text: Digest }

// A key, and the digest of the target and body that were sent under it.
pub type KeyedUpload = (Key, Digest)

pub data Receipt { report: Private<Text>, until: Moment }

pub data ReceiptIndexes { ends: store.Due }

pub ReceiptIndexes is store.Indexes<KeyedUpload, Receipt> {
  fn add_keys(edit self, _upload: KeyedUpload, receipt: Receipt) { @ends.add(receipt.until) }
}

// Adds the background job that removes each receipt when its day is over.
pub fn add_expiry_job(edit router: http.Router<Text>) {
  router.background(
    () => jobs.when_due(
      database,
      state => state.receipts.times(it => it.ends),
      (state, _, upload) => state.receipts.remove(upload),
    )
  )
}

pub fn key_of(request: Request, caller: SignedIn<Text>) -> Key? {
  // `database.write` refuses a key that can't be read, in its own words.
  text = try (request.header("idempotency-key") catch _ { return none })
  Key { sender: caller.id, text: sha256.sha256(text) }
}

pub fn upload_of(request: Request, caller: SignedIn<Text>, body: [u8]) -> KeyedUpload? {
  key = try key_of(request, caller)
  var hash = sha256.Sha256()
  hash.add("{request.target()} ")
  (key, hash.digest_with(body))
}

// Call this in the change that accepts the upload.
pub fn issue(edit state: State, upload: KeyedUpload?, show: Str, report: Str, now: Moment) {
  if upload is some(keyed) {
    state.receipts.put(keyed, Receipt { report: Private(show, copy report), until: now + lifetime })
  }
}

pub fn find(state: State, upload: KeyedUpload, now: Moment) -> Receipt? {
  receipt = try state.receipts.get(upload)
  if now < receipt.until { receipt } else { none }
}

// Whether no receipt that's still in its day has this key.
pub spec fn is_unused(state: State, key: Key?, now: Moment) -> Bool {
  every upload: KeyedUpload {
    if key == upload.0 and state.receipts.row(upload) is some(receipt) { receipt.until <= now }
  }
}

pub fn check_unused(state: State, key: Key?, now: Moment) {
  claim if succeeds { is_unused(state, key, now) }

  sent = key else return
  if state.receipts.all().under(sent).keys().any(upload => find(state, upload, now) is not none) {
    fail error.new_with_cause(
      409,
      "this key was already used for a different request",
      :key_conflict,
      code: "key_reused",
    )
  }
}

// Routes use this in place of `database.write`, which doesn't know a settled upload's key.
pub inline fn write(
  request: Request,
  caller: SignedIn<Text>,
  make_change: saved_state.Edit<State, Response>,
) -> Response {
  key = key_of(request, caller)
  database.write(request, caller, (state, tx) => {
    check_unused(state, key, tx.now)
    make_change(edit state, edit tx)
  })
}
