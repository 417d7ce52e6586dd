// The ways that many recent snails have crawled. Most children crawl just as some earlier snail
// did, even if their code is new, and following its replay is much quicker than racing.
//
// The champion's replay is filed under the key 0. Each of the others is under a key for the fork
// where its snail left the replay that it was following. A key is only a hint about where to look.
import ./course { Course }
import ./replay { Replay }

pub type Key = u64

pub const first_key: Key = 0

// Recording is slow, and most forks are only ever taken once.
const visits_before_recording = 5
const fork_slots = 1024

// A replay is dropped if nobody follows it for this many waves of births.
const shelf_life = 8

// Looking for those visits every replay, so it's only done once in this many waves.
const waves_per_sweep = 4

data Entry { replay: Replay, last_used: Int }

data Visits { tag: u16 = 0, count: u16 = 0 }

pub type FormBook {
  entries: Map<Key, Entry> = Map(),
  forks: [Visits; fork_slots] = [Visits {}; fork_slots],
  pub readonly age: Int = 0,
}

pub fn FormBook.new() -> FormBook { FormBook {} }

pub spec fn FormBook.is_true_to(self, courses: [Course]) -> Bool {
  every _, entry in @entries { entry.replay.is_true_to(courses) }
}

pub inline fn FormBook.replay(self, key: Key) -> read Replay? { @entries.get(key)?.replay }

pub fn FormBook.wants(self, key: Key) -> Bool {
  visits = @forks[slot(key)]
  visits.tag == tag(key) and visits.count >= visits_before_recording
}

inline fn slot(key: Key) -> Size { Int(key >> 48) % fork_slots }

inline fn tag(key: Key) -> u16 { u16.wrap(key >> 32) }

// What a race found. It's kept aside until no core is reading the book.
pub type Finding = followed(Key) | missed(Key) | recorded(Key, Replay)

pub spec fn Finding.is_true_to(self, courses: [Course]) -> Bool {
  if self is :recorded(_, replay) { replay.is_true_to(courses) } else { true }
}

pub fn FormBook.add(edit self, take finding: Finding) {
  claim every courses: List<Course> {
    if (old self).is_true_to(courses) and finding.is_true_to(courses) { @is_true_to(courses) }
  }

  claim @age == old @age

  match take finding {
    :followed(key) => if edit @entries.get(key) is some(entry) { entry.last_used = @age }
    :missed(key) => {
      edit visits = @forks[slot(key)]
      if visits.tag != tag(key) { visits = Visits { tag: tag(key) } }
      visits.count = visits.count.saturating_add(1)
    }
    :recorded(key, replay) => {
      @forks[slot(key)] = Visits {}
      @entries[key] = Entry { replay, last_used: @age }
    }
  }
}

pub fn FormBook.end_wave(edit self) {
  claim every courses: List<Course> {
    if (old self).is_true_to(courses) { @is_true_to(courses) }
  }

  claim @age == old @age + 1

  @age += 1
  oldest = @age - shelf_life
  if @age % waves_per_sweep == 0 { @entries.retain((_, entry) => entry.last_used >= oldest) }
}
