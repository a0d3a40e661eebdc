// What has become of the writer's own lines. Like a reply, a ruling is on a wording and not on a
// proposal, so an edit leaves it behind.
import ./journal { EntryId, Journal }

// The writer set this wording aside, and it hasn't been taken up since. A session only takes it up
// by a revisit, but in a file that was edited by hand a later ruling may too.
pub spec fn lies_aside(journal: Journal, wording: Int) -> Bool {
  any id, entry in journal.entries {
    entry.act is :ruling(on, :drop) and on == wording and every later, next in journal.entries {
      not (later > id and next.act is :response(to, :revisit) | :ruling(to, _) and to == wording)
    }
  }
}

pub fn is_set_aside(journal: Journal, wording: EntryId) -> Bool {
  claim result == lies_aside(journal, wording)

  last = journal.entries.find_last_where(
    entry => entry.act is :ruling(to, _) | :response(to, :revisit) and to == wording
  ) else return false
  journal.entries[last].act is :ruling(_, :drop)
}
