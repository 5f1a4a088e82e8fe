// A slow model of the rules for the tests, which shares no code with the program.
import ./games { Game, TimeControl }
import ./periods { Period }
import ./samples { ended_game, game_in_play, hours, leave, outage }

pub type Hour = Int where 0 <= it <= 16
pub type Hours = Int where 1 <= it <= 6
pub type Who = everyone | ann | bo
pub data Excuse { who: Who, start: Hour, length: Hours }

pub data Story {
  moves: List<Hour>,
  end: Hour,
  is_forfeit: Bool,
  pause: (Hour, Hours)?,
  initial: Hours,
  bonus: Hours,
  bonus_moves: Hours,
}

// Each pair has White's first. Times are in hours.
pub data Replay {
  clocks: [Int; 2],
  credits: [Int; 2] = [0, 0],
  expired_on: [Int?; 2] = [none, none],  // the number of the move in which it first reached zero
  mover: Size = 0,
}

// Plays the game an hour at a time, on clocks that stop whenever the player to move is excused.
pub fn replay(story: Story, excuses: [Excuse]) -> Replay {
  var state = Replay { clocks: [story.initial, story.initial] }
  var moves_made = [0, 0]
  for now in 0..=story.end {
    for _ in 0..story.moves.count(move => move == now) {
      moves_made[state.mover] += 1
      if moves_made[state.mover] % story.bonus_moves == 0 {
        state.clocks[state.mover] += story.bonus
      }

      state.mover = 1 - state.mover
    }

    if now == story.end { break }
    if story.pause is some((start, length)) and start <= now < start + length { continue }
    opponent: Who = if state.mover == 0 { :bo } else { :ann }
    if excuses.any(
      excuse => excuse.who != opponent and excuse.start <= now < excuse.start + excuse.length
    ) {
      state.credits[state.mover] += 1
    } else {
      state.clocks[state.mover] -= 1
      if state.clocks[state.mover] == 0 and state.expired_on[state.mover] is none {
        state.expired_on[state.mover] = moves_made[state.mover] + 1
      }
    }
  }

  state
}

pub fn record_of(story: Story) -> Game {
  moves = story.moves.map(move => Int(move)).filter(move => move <= story.end).sorted()
  game = if story.is_forfeit {
    ended_game(moves, :timeout, story.end)
  } else {
    game_in_play(moves, story.end)
  }

  Game {
    ..game,
    control: TimeControl {
      initial_seconds: u32(story.initial * 3600),
      bonus_seconds: u32(story.bonus * 3600),
      bonus_moves: story.bonus_moves,
    },
    pauses: if story.pause is some((start, length)) { [hours(start, start + length)] } else { [] },
  }
}

pub fn period_of(excuse: Excuse) -> Period {
  end = excuse.start + excuse.length
  if excuse.who is :everyone {
    outage(excuse.start, end)
  } else {
    leave(excuse.who.name, excuse.start, end)
  }
}
