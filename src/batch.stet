// One field's harvest in one season, which is revised, accepted and reopened. What it holds is in
// batch/.
import error
import server/store
import ./batch/inputs { Inputs, Settings }
import ./farm { Name }

// The revision names one version of the inputs.
pub type Batch {
  pub readonly field: Text,
  pub readonly season: Name,
  pub readonly inputs: Inputs,
  pub readonly revision: Int = 1,
  pub readonly is_accepted: Bool = false,
}

pub Batch is store.Row
pub Batch is Equal

pub fn Batch.new(field: Str, season: Name, settings: Settings) -> Batch {
  Batch { field, season, inputs: Inputs { settings } }
}

pub fn Batch.check_open(self) {
  if @is_accepted {
    fail error.conflict("The batch is accepted. Reopen it first.", code: "accepted")
  }
}

// This is the only way to change the inputs.
pub fn Batch.revise(edit self, take inputs: Inputs) {
  claim fails == old @is_accepted
  claim if fails { identical(self, old self) }
  claim if succeeds {
    identical(@inputs, inputs) and @revision == old @revision + 1
  }

  @check_open()
  @inputs = inputs
  @revision += 1
}

pub fn Batch.is_open_at(self, revision: Int) -> Bool { not @is_accepted and @revision == revision }

pub fn changed_since_preview() -> error.Error {
  error.conflict("The batch has changed since that revision. Preview it again.", code: "stale")
}

pub fn Batch.accept(edit self, previewed: Int) {
  claim succeeds == (not old @is_accepted and previewed == old @revision)
  claim identical(self, Batch { ..old self, is_accepted: succeeds or old @is_accepted })

  @check_open()
  if previewed != @revision { fail changed_since_preview() }
  @is_accepted = true
}

// This makes a new revision, so that an approval which arrives late can't undo it.
pub fn Batch.reopen(edit self) {
  claim succeeds == old @is_accepted
  claim if fails { identical(self, old self) }
  claim if succeeds {
    @revision > old @revision
      and identical(self, Batch { ..old self, is_accepted: false, revision: @revision })
  }

  if not @is_accepted {
    fail error.conflict("The batch hasn't been accepted.", code: "not_accepted")
  }

  @is_accepted = false
  @revision += 1
}
