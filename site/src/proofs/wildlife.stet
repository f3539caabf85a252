// The proof that the census adds up to the score, a depth at a time.
part of wildlife

spec fn worth_down_to(place: Place, turn: Int, depth: Int) -> Int {
  if place.depth <= depth { worth(place, turn) } else { 0 }
}

proof fn one_more_depth(places: [Place], turn: Int, depth: Depth) {
  claim places.sum(place => worth_down_to(place, turn, depth))
    == places.sum(place => worth_down_to(place, turn, depth - 1))
      + animals_at(places, turn, depth) * species_at(depth).points

  if places.size > 0 { one_more_depth(places[..places.size - 1], turn, depth) }
}

proof fn rows_add_up(rows: [Population], places: [Place], turn: Int) {
  require rows.size <= max_depth
  require every i, row in rows {
    Int(row.species) == i + 1 and row.count == animals_at(places, turn, i + 1)
  }

  claim rows.sum(row => row.count * row.species.points)
    == places.sum(place => worth_down_to(place, turn, rows.size))

  if rows.size > 0 {
    rows_add_up(rows[..rows.size - 1], places, turn)
    one_more_depth(places, turn, rows.size)
  }
}
