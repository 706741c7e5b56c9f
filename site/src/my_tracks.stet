// The "My tracks" switch, which belongs to no week. Every open tab follows it.
import storage
import ./rules/timetables { WeekNumber }
import ./shelf { belongs_to }

const switch_key = "my-tracks"

pub var is_on = saved_switch()

live switched_elsewhere = storage.watch(switch_key, on.outside_change: @is_on = saved_switch())

fn saved_switch() -> Bool { Storage.get(:local, switch_key) == "true" }

// No move is lost if it can't be saved, so the player isn't told.
pub fn set(is_on: Bool) {
  claim before Storage.set(_, key, _) {
    every number: WeekNumber { not belongs_to(key, number) }
  }

  @is_on = is_on
  _ = Storage.set(:local, switch_key, "{is_on}")
}
