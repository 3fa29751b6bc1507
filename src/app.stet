// A sitting: a puzzle for each night, and which of them is on the screen.
import bytes { Bytes }
import random { Rng }
import ./board { has_same_tiles }
import ./dealer
import ./nights { Night }
import ./play { Move, Play }

pub type Command =
  | move(Move)
  | new_tray
  | next_night
  | previous_night
  // Goes on to a street that has never slept, once this one is asleep.
  | carry_on
  | open_help
  | close_help

pub type App {
  // One for each night. Leaving a night keeps it as it stands.
  pub readonly plays: List<Play>,
  pub readonly index: nights.Index,
  // Beats since the street began to sing.
  pub readonly time: Size = 0,
  pub readonly shows_help: Bool = false,
  rng: Rng,
}
  claim @plays.size == nights.all.size

pub fn App.new(seed: Int, index: nights.Index) -> App {
  claim every night, first in result.plays { dealer.is_dealt_for(nights.all[night], first.board) }

  var rng = random.new(seed)
  plays = nights.all.map(night => Play.new(dealer.deal(night, edit rng)))
  App { plays, index, rng }
}

// All of the game that outlasts the sitting.
pub data Saved { plays: List<play.Saved>, index: nights.Index, rng: Rng }

pub Saved is Bytes { is_saved = true }

pub fn App.saved(self) -> Saved {
  Saved { plays: @plays.map(played => played.saved()), index: @index, rng: @rng }
}

// Returns none if what was saved breaks the game's rules.
pub fn App.resume(saved: Saved) -> App? {
  claim if result is some(resumed) {
    resumed.saved() == saved
      and resumed.time == 0
      and not resumed.shows_help
      and every played in resumed.plays { played == played.afresh() }
  }

  claim if result is some(resumed) {
    every night, played in resumed.plays {
      every earlier in played.history() { dealer.belongs_to(nights.all[night], earlier) }
    }
  }

  if saved.plays.size != nights.all.size { return none }

  var plays = List<Play>()
  for index, night in nights.all { plays.push(try Play.resume(night, saved.plays[index])) }
  App { plays, index: saved.index, rng: saved.rng }
}

// Coming back changes nothing but what's meant to be forgotten.
pub proof fn comes_back(left: App) {
  claim if App.resume(left.saved()) is some(back) {
    back.index == left.index
      and back.rng == left.rng
      and every night, played in back.plays { played == left.plays[night].afresh() }
  }
}

pub fn App.night(self) -> read Night { nights.all[@index] }
pub fn App.current(self) -> read Play { @plays[@index] }

// How many nights on from this one another is, going round from the last to the first.
spec fn App.distance_to(self, night: Int) -> Int { (night - @index).floor_mod(10) }

// Returns the first night after this one, and then from the start, whose lamp is still lit.
pub fn App.next_lit(self) -> nights.Index? {
  claim if result is some(next) { next != @index and @plays[next].lamp is :lit }
  claim every night, played in @plays {
    if night != @index and played.lamp is :lit {
      result is some(next) and @distance_to(next) <= @distance_to(night)
    }
  }

  for distance in 1..@plays.size {
    invariant every night, played in @plays {
      if 0 < @distance_to(night) < distance { played.lamp is not :lit }
    }

    index = (@index + distance) % @plays.size
    if @plays[index].lamp is :lit { return index }
  }

  none
}

pub fn App.go_to(edit self, index: nights.Index) {
  claim @plays == old @plays

  (@index, @time) = (index, 0)
}

pub fn App.tick(edit self) {
  claim @plays == old @plays

  @time += 1
}

// The singing starts again on another street, and when this one falls asleep or wakes.
pub fn App.obey(edit self, command: Command) {
  // Only the night on the screen changes, and only by a fair move or a new tray that was asked for.
  claim every night, now in @plays {
    was = (old @plays)[night]
    match command {
      :move(move) if night == old @index => play.is_fair(was, move, now)
      :new_tray if night == old @index => now.history() == was.history() + [now.board]
        and dealer.is_dealt_for(nights.all[night], now.board)
        and not has_same_tiles(was.board, now.board)
      else => now == was
    }
  }

  // Enter walks on only from a street that's asleep.
  claim if command is :carry_on {
    was = old self
    @index
      == if was.current().board.is_asleep() { was.next_lit() else was.index } else { was.index }
  }

  // No lamp goes backward.
  claim every night, now in @plays { now.lamp.rank >= (old @plays)[night].lamp.rank }

  // No star comes of a hint, or of a tray that had one.
  claim every night, now in @plays {
    was = (old @plays)[night]
    if now.lamp is :star and was.lamp is not :star {
      now.board.is_asleep()
        and not now.is_helped
        and not (was.is_helped and play.stays_on_tray(was, now))
        and (command != :move(:hint) or was.board.is_asleep())
    }
  }

  before = (@index, @current().board.is_asleep())
  @apply(command)
  if (@index, @current().board.is_asleep()) != before { @time = 0 }
}

fn App.apply(edit self, command: Command) {
  match command {
    :move(move) => @plays[@index].make(move)
    :open_help => @shows_help = true
    :close_help => @shows_help = false
    :new_tray => {
      dealt = dealer.deal_another(nights.all[@index], @plays[@index].board, edit @rng)
      @plays[@index].swap_tray(dealt)
    }
    :next_night => @index = (@index + 1) % @plays.size
    :previous_night => @index = (@index - 1).floor_mod(@plays.size)
    :carry_on => if @current().board.is_asleep() and @next_lit() is some(index) { @index = index }
  }
}
