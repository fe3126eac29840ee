// The names that a file has had.
import time

pub type Name = Text where 1 <= it.size <= 255

pub data Rename { day: time.DayNumber, name: Name }

// A file's last rename of each day on which it had one, oldest first.
pub type Renames = List<Rename> where every i in 1..it.size { it[i - 1].day < it[i].day }
