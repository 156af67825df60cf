// The stored data.
import server/private_rows { Private }
import server/saved_state { Tx }
import server/store
import ./batch { Batch }
import ./farm { Farm, Field }
import ./harvest/grid { Grid }
import ./harvest/log_file { Sample }
import ./rules
import ./spelling

pub type Farms = store.Table<Text, Private<Farm>, store.InMemory, FarmIndexes>

// Every row is `Private` to its farm, so handlers can only look inside one through access.stet.
// Every key begins with the farm's id.
pub type State {
  pub farms: Farms = store.Table(),
  pub fields: store.Table<(Text, Text), Private<Field>> = store.Table(),
  pub batches: store.Table<(Text, Text), Private<Batch>, store.OnDisk, BatchIndexes> =
    store.Table(),

  // Under the same key as its batch.
  pub grids: store.Table<(Text, Text), Private<Grid>, store.OnDisk> = store.Table(),

  // By farm, batch and log.
  pub samples: store.Table<(Text, Text, Text), Private<List<Sample>>, store.OnDisk> = store.Table(),
}

pub State is store.Tables

pub data FarmIndexes { founder: store.Index<Text>, person: store.Index<Text> }

pub FarmIndexes is store.Indexes<Text, Private<Farm>> {
  fn add_keys(edit self, _id: Text, stored: Private<Farm>) {
    @founder.add(stored.read_for_index(@founder).founder)
    for member, _ in stored.read_for_index(@person).people { @person.add(member) }
  }
}

pub data BatchIndexes { field: store.Index<Text>, season: store.Index<(Text, Text)> }

pub BatchIndexes is store.Indexes<(Text, Text), Private<Batch>> {
  fn add_keys(edit self, _id: (Text, Text), stored: Private<Batch>) {
    batch = stored.read_for_index(@season)
    @field.add(batch.field)

    // Overlaps are only found within a batch, so a second one could count the same ground again.
    @season.add_unique((batch.field, spelling.key_of(batch.season)))
  }
}

pub const database = saved_state.Database<State>.new()

pub State is saved_state.Stored {
  keeps_members = true

  // This runs after every change, whichever route made it. If a rule is broken, nothing is saved.
  fn rules(before: State, after: State, edit tx: Tx) {
    kept_accepted = tx.keeps_rule(
      "an accepted batch stays as it is until it's reopened",
      rules.keeps_accepted(before, after),
    )
    proved require kept_accepted

    kept_fields = tx.keeps_rule(
      "only a manager adds or removes a field, and it's never edited",
      rules.fields_change_by_role(before, after, tx.user_id),
    )
    proved require kept_fields

    rules.check_change(before, after, edit tx)

    kept_batches = tx.keeps_rule(
      "only a manager changes a batch's settings, tickets or acceptance",
      rules.batches_change_by_role(before, after, tx.user_id),
    )
    proved require kept_batches

    adds_up = rules.grids_add_up(before, after)
    tx.guard_rule("an accepted batch has a grid that adds up to its tickets", adds_up)
    if not tx.skips_proof {
      proved require if rules.has_no_stray_grid(before) { adds_up }
      proved require if rules.has_no_stray_grid(before) { rules.has_no_stray_grid(after) }
    }

    kept_revisions = tx.keeps_rule(
      "a batch that's changed or reopened gets a higher revision",
      rules.revisions_rise(before, after),
    )
    proved require kept_revisions

    kept_loads = tx.keeps_rule(
      "a ticket that's retyped never adds a load",
      rules.adds_no_twin_ticket(before, after),
    )
    proved require kept_loads

    kept_spans = tx.keeps_rule(
      "no grain is weighed in two different spans",
      rules.keeps_spans_apart(before, after),
    )
    proved require kept_spans
  }
}
