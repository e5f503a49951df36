// The day that's being played.
import ./rules/week { Day }

pub var day = Day.monday
pub var pasture = Day.monday.job().begin()

pub live job = @day.job()
