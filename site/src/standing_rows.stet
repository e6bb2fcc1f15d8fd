// Which rows of the standings are guests', and which are members'.
import ../../src/standings { Standing, Standings }

// A row doesn't have `is_guest`, as a game's card does, but it's proved that just the guests have
// no rank.
pub fn is_guest(row: Standing) -> Bool { row.rank is none }

pub fn members(season: Standings) -> List<Standing> { season.rows.filter(row => not is_guest(row)) }
