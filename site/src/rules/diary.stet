// The story of one container, from when a person began to follow it.
import ./calendar { day_hours }
import ./containers { Container, ContainerId, Status }

const most_entries = 6

pub data Entry { status: Status, hours: F64 = 0.0 }

pub type Diary {
  pub readonly id: ContainerId,
  pub readonly entries: List<Entry>,
  hours: F64 = 0.0,
  empty_hours: F64 = 0.0,
} where entries.size >= 1

pub fn Diary.new(box: Container) -> Diary {
  Diary { id: box.id, entries: [Entry { status: box.status }] }
}

// Notes that some hours have passed, and what the container is doing now.
pub fn Diary.note(edit self, hours: F64, status: Status) {
  latest = @entries.size - 1
  @entries[latest].hours += hours
  @hours += hours
  if not @entries[latest].status.is_full() { @empty_hours += hours }
  if status != @entries[latest].status { @entries.push(Entry { status }) }
  if @entries.size > most_entries { _ = @entries.remove(0) }
}

pub fn whole_days(hours: F64) -> Int { (hours / day_hours).round().to_int_clamped() }

pub fn Diary.summary(self) -> Text {
  "Empty for {whole_days(@empty_hours)} of {whole_days(@hours).with_noun("day", "days")}"
}

pub fn Entry.describe(self) -> Text {
  match @status {
    :empty(port) => "Empty at {port.title}"
    :booked(port, _, _) => "On the pier at {port.title}"
    :laden(_, off_at, _) => "Sailing full to {off_at.title}"
    :unpacking(port, _) => "Unpacking at {port.title}"
    :returning(_) => "Sailing empty"
  }
}
