// What's kept from one visit to the next: a portrait from each field, and the awards won there.
import json { Json }
import ./outcome { Award, Outcome, Targets }
import ./week { Day }

pub data Entry { portrait: Outcome, awards: List<Award> }
Entry is Json

// The entries go by the names of their days.
pub data Album { entries: Map<Text, Entry> = Map() }
pub Album is Json

pub fn Album.portrait(self, day: Day) -> Outcome? { @entries.get(day.name)?.portrait }

pub fn Album.has_won(self, day: Day, award: Award) -> Bool {
  @entries.get(day.name) is some(entry) and entry.awards.has(award)
}

pub fn Album.awards(self, day: Day) -> List<Award> {
  Award.all.filter(award => @has_won(day, award))
}

pub fn Album.award_count(self) -> Int { Day.all.sum(day => @awards(day).size) }

// Where a returning player picks up.
pub fn Album.first_unfinished(self) -> Day {
  Day.all.first_where(day => not @has_won(day, :full_flock)) else :monday
}

// Awards add up over several tries. The portrait is the latest of those with the most sheep in it.
pub fn Album.record(edit self, day: Day, outcome: Outcome, targets: Targets) {
  // A bad day never costs anything that a good one earned.
  claim every award: Award {
    @has_won(day, award) == ((old self).has_won(day, award) or outcome.earns(award, targets))
  }

  claim if (old self).portrait(day) is some(before) and before.penned > outcome.penned {
    @portrait(day) == before
  } else {
    @portrait(day) == outcome
  }

  // The other days are left as they were.
  claim every name, entry in old @entries { name == day.name or @entries.get(name) == entry }

  awards = Award.all.filter(award => @has_won(day, award) or outcome.earns(award, targets))
  kept = @portrait(day) else outcome
  portrait = if kept.penned > outcome.penned { kept } else { outcome }
  @entries[day.name] = Entry { portrait, awards }
}
