// Which workers have a connection open, and which were still in contact when their time to stop was
// up (see drops.stet). This is kept in memory, so it's right even when the disk fails, and it's
// empty after a restart. The scheduler brings the stored workers into line with it.
import ./order { Name }

pub shared port Presence = Sessions { enter, leave, is_open, note_contact, contacts }

pub type Sessions {
  by_name: Map<Text, Text> = Map(),
  in_contact_until: Map<Text, MonotonicTime> = Map(),
}

pub fn Sessions.new() -> Sessions { Sessions {} }

// Returns false if another connection has that name.
pub fn Sessions.enter(edit self, name: Name, session: Str) -> Bool {
  claim result == not (old @by_name).has(name)
  claim every other: Text {
    @by_name.get(other)
      == if result and other == name { some(session) } else { (old @by_name).get(other) }
  }

  if @by_name.has(name) { return false }
  @by_name[name] = session
  true
}

pub fn Sessions.leave(edit self, name: Name, session: Str) {
  // A connection that ends is always seen to have gone, and never takes another with it.
  claim every other: Text {
    spec was = (old @by_name).get(other)
    @by_name.get(other) == if other == name and was == session { none } else { was }
  }

  if not @is_open(name, session) { return }
  @by_name.swap_remove(name)
  @in_contact_until.swap_remove(name)
}

pub fn Sessions.is_open(self, name: Name, session: Str) -> Bool {
  claim result == (@by_name.get(name) == session)

  @by_name.get(name) is some(current) and current == session
}

// The worker hadn't disappeared by that time, and all that it had said has been dealt with.
pub fn Sessions.note_contact(edit self, name: Name, until: MonotonicTime) {
  @in_contact_until[name] = until
}

pub fn Sessions.contacts(self) -> Map<Text, MonotonicTime> { @in_contact_until }
