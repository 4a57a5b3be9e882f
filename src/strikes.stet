// Works out which records of work are struck. A restore only lifts the strikes that its author had
// seen, so the answer doesn't depend on the order in which entries arrived.
import ./log { Entry, EntryId, Log }

// `strike` is a strike of this record, and nobody who had seen it has restored the record.
pub spec fn is_unlifted(history: [Frozen<Entry>], strike: Entry, record: EntryId) -> Bool {
  strike.act.corrects(:strike, record)
    and not any later in history { later.act.corrects(:restore, record) and later.saw(strike) }
}

pub spec fn is_struck(history: [Frozen<Entry>], record: EntryId) -> Bool {
  any strike in history { is_unlifted(history, strike, record) }
}

// No edit, crash or sync takes an entry from a tablet (`Crew.lost_nothing_since`). So whatever
// happens to a tablet that holds a strike, only a restore by someone who had seen it can undo it.
pub proof fn a_strike_stands(strike: Entry, record: EntryId, earlier: Log, later: Log) {
  require strike.act.corrects(:strike, record) and earlier.holds(strike)
  require later.holds_all_of(earlier)
  claim is_struck(later.history(), record) or any restore in later.history() {
    restore.act.corrects(:restore, record) and restore.saw(strike)
  }
}

// For each entry, the positions in the history of its unlifted strikes, and no others.
pub spec fn are_unlifted_strikes(history: [Frozen<Entry>], struck_by: [List<Size>]) -> Bool {
  struck_by.size == history.size and every job, strikes in struck_by {
    strikes.is_empty() != is_struck(history, history[job].id()) and every at: Size {
      strikes.has(at)
        == (at < history.size and is_unlifted(history, history[at], history[job].id()))
    }
  }
}

pub fn unlifted_strikes(history: [Frozen<Entry>]) -> List<List<Size>> {
  claim are_unlifted_strikes(history, result)

  var strikes = Map<EntryId, List<Size>>()
  for at, entry in history {
    invariant every record: EntryId {
      every strike: Size {
        (strikes.get(record) is some(listed) and listed.has(strike))
          == (strike < at and history[strike].act.corrects(:strike, record))
      }
    }

    if entry.act is :correction(:strike, record) { strikes.get_or_insert(record, []).push(at) }
  }

  // The newest restore lifts nearly all of a record's strikes, which leaves few for the others.
  for done, entry in reverse history {
    invariant every record: EntryId {
      every strike: Size {
        (strikes.get(record) is some(listed) and listed.has(strike))
          == (strike < history.size and is_unlifted(history[done..], history[strike], record))
      }
    }

    if entry.act is :correction(:restore, record) {
      strikes.get_or_insert(record, []).retain(at => not entry.saw(history[at]))
    }
  }

  history.map(entry => strikes.get(entry.id()) else [])
}
