// The stored data, and the rules that every change to it has to pass.
import server/api_keys
import server/private_rows { Private, Reader }
import server/saved_state { Tx }
import server/store
import ./budget { Budget }
import ./build { Build }
import ./consistency { stays_consistent }
import ./ledger { Line }
import ./pending { Pending }
import ./receipts { KeyedUpload, Receipt, ReceiptIndexes }

const max_shows_per_organizer = 20

pub type ShowName = Text where 1 <= it.char_count() <= 100

pub data Show {
  name: ShowName,
  organizer: Text,            // an account's id
  accounts: Map<Text, Text>,  // the id of each member's account, by the member's name
  budget: Budget,
  build_number: Size = 0,  // how many builds have been accepted
  pending: Pending = Pending(),
}

pub Show is store.Row {
  version = 2

  fn upgrade(take old: ShowV1) -> Show {
    Show {
      name: old.name,
      organizer: old.organizer,
      accounts: old.accounts,
      budget: old.budget,
      build_number: old.build_number,
      pending: Pending.from_v1(old.refusals, old.has_pending, old.last_refused),
    }
  }
}

// This is only for opening older data.
data ShowV1 {
  name: ShowName,
  organizer: Text,
  accounts: Map<Text, Text>,
  budget: Budget,
  build_number: Size = 0,
  refusals: Size = 0,
  has_pending: Bool = false,
  last_refused: KeyedUpload? = none,
}

pub ShowV1 is store.Row

// A show's last accepted build, with a line for each piece. It's large, so it has a row of its own.
pub data Accepted { build: Build, lines: List<Line> }

pub fn Show.add_member(edit self, name: Str, account: Str) {
  @budget.add_member(name)
  @accounts[name] = account
}

pub fn Show.remove_member(edit self, name: Str) {
  @budget.remove_member(name)
  _ = @accounts.swap_remove(name)
}

pub data ShowIndexes { organizer: store.Index<Text>, account: store.Index<Text> }

pub ShowIndexes is store.Indexes<Text, Private<Show>> {
  fn add_keys(edit self, _id: Text, stored: Private<Show>) {
    @organizer.add(stored.read_for_index(@organizer).organizer)
    for account in stored.read_for_index(@account).accounts.values() { @account.add(account) }
  }
}

// A show's id is both the key and the owner of its rows.
pub type State {
  pub shows: store.Table<Text, Private<Show>, store.InMemory, ShowIndexes> = store.Table(),
  pub builds: store.Table<Text, Private<Accepted>> = store.Table(),
  // A pending build has no lines, since they depend on what happens to the show meanwhile.
  pub pending: store.Table<Text, Private<Build>> = store.Table(),
  // A receipt lasts for its day even if its show is deleted, as any write's key does.
  pub receipts: store.Table<KeyedUpload, Receipt, store.InMemory, ReceiptIndexes> = store.Table(),
}

pub State is store.Tables

pub const database = saved_state.Database<State>.new()

pub State is saved_state.Stored {
  keeps_members = true

  // The rules with a `proved require` are proved again at each write. So every route that changes a
  // show makes its edits in a function of their own, whose claims say what those rules need. The
  // proof at the write then only reads those claims, which is quicker and steadier.
  fn rules(before: State, after: State, edit tx: Tx) {
    // A new table won't compile until it's listed here.
    State { shows, builds, pending, receipts } = after

    by_right = shows.all_changes(before.shows, (id, _, _) => {
      changed = versions(before, after, private_rows.read_as(id))
      changed.all(show => show.organizer == tx.user_id)
        or (is_build_machine(tx, id)
          and changed is [earlier, later]
          and later.is_set_up_as(earlier))
    })

    tx.guard_rule(
      "only its organizer changes a show, apart from its build machine's uploads",
      by_right,
    )

    same_people = shows.all_changes(before.shows, (id, _, _) => {
      versions(before, after, private_rows.read_as(id))
        .all(show => Set.of(show.accounts.keys()) == Set.of(show.budget.allowances.keys()))
    })

    tx.guard_rule("those who have an allowance are those who may see the show", same_people)

    same_name_and_organizer = shows.all_changes(before.shows, (id, old_row, new_row) => {
      earlier = old_row?.read(private_rows.read_as(id)) else return true
      later = new_row?.read(private_rows.read_as(id)) else return true
      later.name == earlier.name and later.organizer == earlier.organizer
    })

    kept_name_and_organizer =
      tx.keeps_rule("a show's name and organizer never change", same_name_and_organizer)
    proved require kept_name_and_organizer

    // The rules below then keep its builds as they are too, and so its holds and quotes.
    only_allowances = shows.all_changes(before.shows, (id, old_row, new_row) => {
      earlier = old_row?.read(private_rows.read_as(id)) else return true
      later = new_row?.read(private_rows.read_as(id)) else return true
      later.budget.limit == earlier.budget.limit
        or (later == Show { ..earlier, budget: later.budget }
          and later.budget.totals == earlier.budget.totals)
    })

    kept_the_rest = tx.keeps_rule("a new limit changes only allowances", only_allowances)
    proved require kept_the_rest

    // While settling, the bytes in use are the new build's, and any Budget leaves room for those.
    only_spare = shows.all_changes(before.shows, (id, old_row, new_row) => {
      earlier = old_row?.read(private_rows.read_as(id)) else return true
      later = new_row?.read(private_rows.read_as(id)) else return true
      later.budget.keeps_bytes_used_in(earlier.budget)
        or (later.build_number > earlier.build_number
          and accepts_pending(before, after, private_rows.read_as(id)))
    })

    kept_bytes_in_use = tx.keeps_rule("no member loses a byte that they're using", only_spare)
    proved require kept_bytes_in_use

    // The rules above then cover builds too. A removal passes the member's holds to the reserve.
    with_show = builds.all_changes(before.builds, (id, _, _) => {
      reader = private_rows.read_as(id)
      before.build_number(reader) != after.build_number(reader)
        or (versions(before, after, reader) is [earlier, later]
          and later.accounts.size < earlier.accounts.size)
    })

    tx.guard_rule(
      "a build changes only along with its show's build number, or a removal",
      with_show,
    )

    is_numbered = pending.all_changes(before.pending, (id, _, _) => {
      reader = private_rows.read_as(id)
      before.pending_number(reader) != after.pending_number(reader)
    })

    tx.guard_rule("a pending build changes only along with its number", is_numbered)

    // Accepting an upload again would replace its receipt.
    only_expired = receipts.all_old_rows(before.receipts, receipt => receipt.until <= tx.now)
    tx.guard_rule("an upload's receipt stays as it is for its day", only_expired)

    no_orphans = shows.all_changes(before.shows, (id, _, _) => {
      shows.has(id) or not (builds.has(id) or pending.has(id))
    })

    tx.guard_rule("a deleted show leaves no build behind", no_orphans)

    tx.guard_rule(
      "an organizer has a limited number of shows",
      shows.count_by(it => it.organizer, tx.user_id) <= max_shows_per_organizer,
      message: "You organize too many shows.",
    )

    // This one is only proved, since testing it would repeat an upload's search.
    if not tx.skips_proof {
      proved require stays_consistent(before, after)
    }
  }
}

// The show as it was and as it is, or just one of those if the change adds or removes it.
fn versions(before: State, after: State, reader: Reader) -> List<Show> {
  [before.shows.get(reader.owner), after.shows.get(reader.owner)].filter_map(
    row => row?.read(reader)
  )
}

fn State.build_number(self, reader: Reader) -> Size? {
  @shows.get(reader.owner)?.read(reader)?.build_number
}

fn State.pending_number(self, reader: Reader) -> Size? {
  @shows.get(reader.owner)?.read(reader)?.pending.number()
}

// Whether the show's accepted build is now the one that was pending.
fn accepts_pending(before: State, after: State, reader: Reader) -> Bool {
  pending = before.pending.get(reader.owner)?.read(reader) else return false
  accepted = after.builds.get(reader.owner)?.read(reader) else return false
  accepted.build == pending
}

fn is_build_machine(tx: Tx, show_id: Str) -> Bool {
  api_keys.list(tx.members, :team(show_id)).any(key => tx.user_id == "key:{key.id}")
}

// Whether two versions of a show differ only in what an upload changes.
fn Show.is_set_up_as(self, other: Show) -> Bool {
  self == Show { ..other, budget: @budget, build_number: @build_number, pending: @pending }
    and @budget.limit == other.budget.limit
    and @budget.allowances == other.budget.allowances
}

pub spec fn Show.has_name_organizer_and_limit_of(self, other: Show) -> Bool {
  @name == other.name and @organizer == other.organizer and @budget.limit == other.budget.limit
}
