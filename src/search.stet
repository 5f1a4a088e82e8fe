// Narrows down which games have to be read, from the periods and a game's listing alone.
import ./game_server { Listing }
import ./games { Game }
import ./periods { Period, extent }
import ./rulings { is_affected }

// Who has an excused period.
pub data Scope { has_outage: Bool, on_leave: Set<Text> }

pub spec fn concerns(periods: [Period], listing: Listing) -> Bool {
  any period in periods {
    period.player is none or period.player == listing.white or period.player == listing.black
  }
}

pub fn Scope.of(periods: [Period]) -> Scope {
  claim every listing: Listing { result.includes(listing) == concerns(periods, listing) }

  Scope {
    has_outage: periods.any(period => period.player is none),
    on_leave: Set.of(periods.filter_map(period => period.player)),
  }
}

pub fn Scope.includes(self, listing: Listing) -> Bool {
  @has_outage or @on_leave.has(listing.white) or @on_leave.has(listing.black)
}

// Returns the listings that pass the filter, and adds their ids to `seen`. Play goes on during a
// run and can shift the pages, so a game that's listed again is left out.
pub fn Scope.new_candidates(self, listings: [Listing], edit seen: Set<Text>) -> List<Listing> {
  claim every listing in listings {
    if @includes(listing) { seen.has(listing.id) }
  }

  claim every id in seen {
    (old seen).has(id) or any listing in result { listing.id == id }
  }

  var candidates = List<Listing>()
  for listing in listings {
    if @includes(listing) and seen.add(listing.id) { candidates.push(listing) }
  }

  candidates
}

// A game that's affected was in play during the window that's asked for, so the server has to list
// it, and its listing then passes the filter.
pub proof fn no_affected_game_is_left_out(game: Game, periods: [Period], listing: Listing) {
  require is_affected(game, periods)
  require listing.white == game.white, listing.black == game.black
  claim extent(periods) is some(window)
    and game.started_at < window.end
    and window.start < game.end()
  claim concerns(periods, listing)
}
