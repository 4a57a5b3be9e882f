// The rules that each tablet follows.
//
// A tablet saves an entry before it shows, confirms or sends it. Otherwise it could forget an entry
// that another tablet holds, and make a different one under the same number.
//
// To sync, a tablet keeps asking its peers for whatever it lacks. A question says all that the
// asker holds, so nobody has to remember a conversation, and any message can be lost, late or
// repeated.
import ./atlas { Atlas }
import ./edits { Edit, act_for }
import ./estate { Estate }
import ./journal { Flash }
import ./log { Entry, Log, TabletId, Tally }

pub type Message = question(Tally) | answer(List<Frozen<Entry>>)

// How many entries fit in an answer. The asker gets the rest by asking again.
const entries_per_answer = 8

// What a tablet has in memory, all of which is lost in a crash.
pub type Tablet {
  pub readonly id: TabletId,
  pub readonly estate: Frozen<Estate>,
  pub readonly log: Log,
  drawn: Frozen<Atlas>? = none,  // the map, if it has been worked out since the log last grew
}
  claim @log.by_author.size == @estate.tablets.size
  claim if @drawn is some(atlas) { identical(atlas.layers.history, @log.history()) }
  claim if @drawn is some(atlas) { identical(atlas, Atlas.of(@estate, @log)) }

pub spec fn Tablet.is_saved_on(self, flash: Flash) -> Bool {
  every entries in @log.by_author {
    every entry in entries { flash.keeps(entry) }
  }
}

pub fn Tablet.start(id: TabletId, take estate: Frozen<Estate>, edit flash: Flash) -> Tablet {
  claim result.id == id and identical(result.estate, old estate) and result.is_saved_on(flash)

  // Every entry that was saved comes back.
  claim every entry: Entry {
    if (old flash).keeps(entry) { result.log.holds(entry) }
  }

  var log = Log(estate.tablets.size)

  // allow(slow-guard): the check only loops over the crew.
  for entry in take flash.recover() { log.add(Frozen.of(entry)) }
  Tablet { id, estate, log }
}

pub fn Tablet.atlas(edit self) -> Frozen<Atlas> {
  // The map is never out of date.
  claim identical(result.layers.history, @log.history()) and identical(@log, old @log)
  claim identical(result, Atlas.of(@estate, @log))

  if @drawn is some(atlas) { return atlas }
  atlas = Frozen.of(Atlas.of(@estate, @log))
  @drawn = atlas
  atlas
}

// Carries out the forester's edit. If this returns, the edit is confirmed.
pub fn Tablet.make(edit self, change: Edit, edit flash: Flash) -> Frozen<Entry> {
  claim before Log.add(_, added) { Flash.save(_, added) returned _ }
  claim if (old self).is_saved_on(old flash) { @is_saved_on(flash) }
  claim if succeeds { @log.holds(result) and @log.grew_from(old @log) }
  claim if fails { identical(@log, old @log) }

  // The edit is made on the map of all the entries that the tablet holds.
  claim if succeeds {
    identical(result.act, act_for(@estate, Atlas.of(@estate, old @log), change))
  }

  // The entry says truly who made it and what they had seen, however the log grows afterward.
  claim if succeeds { result.author == @id and result.seen == (old @log).tally() }
  claim if succeeds {
    every later: Log {
      if later.grew_from(old @log) { later.says_what_it_saw(result, old @log) }
    }
  }

  atlas = @atlas()
  act = act_for(@estate, atlas, change)
  entry = Frozen.of(Entry { author: @id, seen: @log.tally(), act })
  @keep(entry, edit flash)
  entry
}

pub fn Tablet.question(self) -> Message { :question(@log.tally()) }

// Returns the reply, if there is one.
pub fn Tablet.receive(edit self, message: Message, edit flash: Flash) -> Message? {
  claim before Log.add(_, added) { Flash.save(_, added) returned _ }
  claim if (old self).is_saved_on(old flash) { @is_saved_on(flash) }

  // The tablet keeps all that it had, adds only what it heard, and sends only what it holds.
  claim @log.grew_from(old @log)
  claim every entries in @log.by_author {
    every entry in entries {
      (old @log).holds(entry)
        or (message is :answer(heard) and any each in heard { identical(each, entry) })
    }
  }

  claim if succeeds and result is some(:answer(sent)) {
    every entry in sent { @log.holds(entry) }
  }

  match message {
    :question(tally) => {
      var missing = @log.after(tally)
      missing.truncate(entries_per_answer)
      if missing.is_empty() { none } else { :answer(missing) }
    }
    :answer(entries) => {
      // An entry that's already here is skipped. One that's too early will be asked for again.
      for entry in entries {
        if @log.is_ready_for(entry) { @keep(entry, edit flash) }
      }

      none
    }
  }
}

fn Tablet.keep(edit self, entry: Frozen<Entry>, edit flash: Flash) {
  claim if (old self).is_saved_on(old flash) { @is_saved_on(flash) }

  flash.save(entry)
  @log.add(entry)  // allow(slow-guard): the check only loops over the crew.
  @drawn = none
}
