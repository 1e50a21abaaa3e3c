// Calls the old Python script, through legacy.py. Nothing is proved about its answers, so their
// ranges and sizes are checked here, and its draft is then judged like any other lineup.
import glue
import ./balance { Ratings }
import ./lineup { Place }
import ./night { Night }
import ./scores { Score }

pub port OldScript {
  rate(night: Night, scores: [Score]) readonly within forever
    -> ok(Ratings) | failed(glue.LibraryError)

  draft(night: Night, ratings: Ratings) readonly within forever
    -> ok(List<Place>) | failed(glue.LibraryError)
}

pub data BadAnswer {}

pub fn ratings(night: Night, scores: [Score]) -> Ratings {
  rows = match OldScript.rate(night, scores) {
    :ok(answer) => answer
    :failed(exception) => fail exception
    else => fail NoAnswer {}
  }

  if rows.size != night.friends.size or rows.any(row => row.size != night.roles.size) {
    fail BadAnswer {}
  }

  rows
}

pub fn draft(night: Night, rated: Ratings) -> List<Place> {
  places = match OldScript.draft(night, rated) {
    :ok(answer) => answer
    :failed(exception) => fail exception
    else => fail NoAnswer {}
  }

  if places.size != night.friends.size
      or places.any(place => place is :plays(_, role) and role >= night.roles.size) {
    fail BadAnswer {}
  }

  places
}
