// Weeks run from Monday to Sunday, and each is named by the date of its Monday.
import time { Date }

pub type Week = Date where it.weekday() == 1, "must be a Monday"
