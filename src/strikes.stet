// Works out which records of work are struck. A restore only lifts the strikes that its author had
// seen, so the answer doesn't depend on the order in which entries arrived.
import ./log { Entry, EntryId }

// `strike` is a strike of this record, and nobody who had seen it has restored the record.
pub spec fn is_unlifted(history: [Frozen<Entry>], strike: Entry, record: EntryId) -> Bool {
  strike.act.corrects(:strike, record)
    and not any later in history { later.act.corrects(:restore, record) and later.saw(strike) }
}

pub spec fn is_struck(history: [Frozen<Entry>], record: EntryId) -> Bool {
  any strike in history { is_unlifted(history, strike, record) }
}

// For each entry, its unlifted strikes, as positions in the history.
pub fn unlifted_strikes(history: [Frozen<Entry>]) -> List<List<Size>> {
  var strikes = Map<EntryId, List<Size>>()
  for at, entry in history {
    if entry.act is :correction(:strike, record) { strikes.get_or_insert(record, []).push(at) }
  }

  // The newest restore lifts nearly all of a record's strikes, which leaves few for the others.
  for _, entry in reverse history {
    if entry.act is :correction(:restore, record) {
      strikes.get_or_insert(record, []).retain(at => not entry.saw(history[at]))
    }
  }

  history.map(entry => strikes.get(entry.id()) else [])
}
