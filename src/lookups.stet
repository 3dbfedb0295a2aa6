// Finds the match or the team that a request names, or else refuses the request.
import error
import ./board { Board }

pub fn match_in_path(played: Board, code: Str) -> Size {
  error.found(played.bracket.matches.find_where(each => each.code == code))
}

pub fn team_in_field(played: Board, field: Str, name: Str) -> Size {
  error.check_field(field, played.bracket.team_called(name), "isn't a team of this tournament")
}
