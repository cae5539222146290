// The lock doesn't keep a backup from being moved in. So a run holds the queue's folder and files
// open, and only changes those, whatever has taken their names.
import io

// A name no longer leads to the folder or the file that this run holds. The cause is how that
// showed, for the message. What it means for a command is up to pager.stet.
pub data Replaced { cause: io.Error }

// Returns whether this is the file that's held, or there's neither.
pub fn is_same(found: io.Stat?, held: read io.File?) -> Bool {
  file = held else return found is none
  found is some(stat) and stat.is_same_file(file.stat())
}
