// How a day ended, and what the farmer makes of it.
import json { Json }
import ./suit { Suit, original_stitches }

// A portrait has seats for this many.
const largest_flock = 20

pub data Outcome { penned: Size, flock_size: Size, suit: Suit, seconds: Size }
  where penned <= flock_size <= largest_flock

pub Outcome is Json

pub fn Outcome.is_full_flock(self) -> Bool { @penned == @flock_size }

pub fn Outcome.stitches_lost(self) -> Int { original_stitches - @suit.total() }

// What it takes to impress the farmer on one field.
pub data Targets { stitches: Int, seconds: Int }

pub type Award = full_flock | tidy_suit | brisk_work
pub Award is Json

pub fn Outcome.earns(self, award: Award, targets: Targets) -> Bool {
  // Nothing is won by leaving sheep out, however quickly or neatly it's done.
  claim if @penned < @flock_size { not result }
  claim if @penned == @flock_size and award == :full_flock { result }

  // No amount of darning wins the button for keeping stitches.
  spec kept = @suit.kept(:face) + @suit.kept(:left) + @suit.kept(:right) + @suit.kept(:rump)
  claim if @penned == @flock_size and award == :tidy_suit { result == (kept >= targets.stitches) }

  @is_full_flock() and match award {
    :full_flock => true
    :tidy_suit => @suit.total_kept() >= targets.stitches
    :brisk_work => @seconds <= targets.seconds
  }
}

pub fn Outcome.awards(self, targets: Targets) -> List<Award> {
  Award.all.filter(award => @earns(award, targets))
}
