// What a batch keeps about each of its logs.
import error
import /src/farm { Name }
import /src/harvest/ground { WidthM }
import /src/harvest/track { DelaySeconds }
import /src/spelling

// A log, apart from its samples, which are large and never change.
pub data LogEntry {
  machine: Name,
  width_m: WidthM,
  delay_s: DelaySeconds,
  uploaded_by: Text,
  starts: Moment,
  ends: Moment,
  readings: Size,
  restored: Set<Int> = Set(),  // the numbers of readings, which count from 1
}

// Any reading can be restored, and is then used whatever the filters say, now or later.
pub fn LogEntry.restore(edit self, numbers: [Int]) {
  claim succeeds == numbers.all(number => 1 <= number <= @readings)
  claim identical(self, LogEntry { ..old self, restored: @restored })
  claim every number: Int {
    @restored.has(number) == ((old @restored).has(number) or (succeeds and numbers.has(number)))
  }

  @check_numbers(numbers)
  @restored.extend(numbers)
}

// Leaves these readings to the filters again.
pub fn LogEntry.unrestore(edit self, numbers: [Int]) {
  claim succeeds == numbers.all(number => 1 <= number <= @readings)
  claim identical(self, LogEntry { ..old self, restored: @restored })
  claim every number: Int {
    @restored.has(number) == ((old @restored).has(number) and (fails or not numbers.has(number)))
  }

  @check_numbers(numbers)
  for at, number in numbers {
    invariant every other: Int {
      @restored.has(other) == ((old @restored).has(other) and not numbers[..at].has(other))
    }

    _ = @restored.swap_remove(number)
  }
}

fn LogEntry.check_numbers(self, numbers: [Int]) {
  if numbers.any(number => number < 1 or number > @readings) {
    fail error.bad_request("That log's readings are numbered from 1 to {@readings}.")
  }
}

// Whether one machine would have two logs for the same second.
pub fn LogEntry.clashes_with(self, other: LogEntry) -> Bool {
  spelling.is_same(@machine, other.machine)
    and @starts.seconds() <= other.ends.seconds()
    and other.starts.seconds() <= @ends.seconds()
}

// This spares reading the samples of a log that can't be a copy.
pub fn LogEntry.may_be_copy_of(self, other: LogEntry) -> Bool {
  @readings == other.readings
    and @starts.seconds() == other.starts.seconds()
    and @ends.seconds() == other.ends.seconds()
}
