// The first outcome that counted for each key in this rejudge.
//
// Two problems can share a source, a test and their limits, and so a key. Their runs may differ,
// but only one outcome can be saved for the next rejudge, so both have to go by that one.
import ./contest { RunKey }
import ./outcomes { Outcome }

pub shared port Firsts = FirstOutcomes { offer }

pub type FirstOutcomes { by_key: Map<RunKey, Outcome> }

pub fn FirstOutcomes.new() -> FirstOutcomes {
  claim result.by_key.is_empty()

  FirstOutcomes { by_key: Map() }
}

// Returns the outcome that was first offered for this key, or none if it's this one.
pub fn FirstOutcomes.offer(edit self, key: RunKey, outcome: Outcome) -> Outcome? {
  claim result == (old @by_key).get(key)
  claim every each: RunKey {
    @by_key.get(each)
      == if each == key and result is none { outcome } else { (old @by_key).get(each) }
  }

  if @by_key.get(key) is some(first) { return first }
  @by_key[key] = outcome
  none
}
