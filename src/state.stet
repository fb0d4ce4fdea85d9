// The stored data, and the rules that every change to it has to pass.
import server/private_rows { Private }
import server/saved_state { Tx }
import server/store

const max_shows_per_organizer = 20

pub type ShowName = Text where 1 <= it.char_count() <= 100
pub type SizeLimit = Int where 1 <= it <= 1 << 32

// `organizer` is an account's id.
pub data Show { name: ShowName, organizer: Text, limit: SizeLimit }

pub data ShowIndexes { organizer: store.Index<Text> }

pub ShowIndexes is store.Indexes<Text, Private<Show>> {
  fn add_keys(edit self, _id: Text, stored: Private<Show>) {
    @organizer.add(stored.read_for_index(@organizer).organizer)
  }
}

// A show's id is both the key and the owner of its rows.
pub type State {
  pub shows: store.Table<Text, Private<Show>, store.InMemory, ShowIndexes> = store.Table(),
}

pub State is store.Tables

pub const database = saved_state.Database<State>.new()

pub State is saved_state.Stored {
  keeps_members = true

  fn rules(before: State, after: State, edit tx: Tx) {
    State { shows } = after  // A new table won't compile until it's listed here.

    only_organizer = shows.all_changes(before.shows, (id, old_row, new_row) => {
      reader = private_rows.read_as(id)
      (old_row is none or old_row?.read(reader)?.organizer == tx.user_id)
        and (new_row is none or new_row?.read(reader)?.organizer == tx.user_id)
    })

    tx.guard_rule("only its organizer changes a show", only_organizer)

    tx.guard_rule(
      "an organizer has a limited number of shows",
      shows.count_by(it => it.organizer, tx.user_id) <= max_shows_per_organizer,
      message: "You organize too many shows.",
    )
  }
}
