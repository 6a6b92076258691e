// Why a lane that works on keys and transposed trays makes the tilts that a player does.
part of swing

// A key gives back its position and its axis, unless all 64 squares have a seed.
pub proof fn ends_unpack(position: Layer, is_columns: Bool) {
  require not is_columns or not is_full(position)
  claim position_of(end_at(position, is_columns)) == position
  claim is_along_columns(end_at(position, is_columns)) == is_columns

  tilt.transposing_back(position)
  keys_unpack(seen_along(position, is_columns), is_columns)
}

// Each part of an outcome says what it's meant to.
pub proof fn outcomes_unpack(tray: Tray, cups: Layer, end: Key) {
  spec outcome = outcome_of(tray, cups, end)
  spec position = position_of(end)
  spec is_columns = not is_along_columns(end)
  claim has_near_end(outcome) == (tilted(tray, position, near_way(is_columns)) != position)
  claim has_far_end(outcome) == (tilted(tray, position, far_way(is_columns)) != position)
  claim has_win(outcome) == is_sorted(position, cups)
  claim outcome != 0 and shard_in(outcome) == shard_of(swing_from(tray, end))

  parts_unpack(
    tilted(tray, position, near_way(is_columns)) != position,
    tilted(tray, position, far_way(is_columns)) != position,
    is_sorted(position, cups),
    pick_shard(swing_from(tray, end)),
  )
}

proof fn parts_unpack(moves_near: Bool, moves_far: Bool, is_win: Bool, shard: u64) {
  require shard < shard_count

  spec outcome = packed(moves_near, moves_far, is_win, shard)
  claim 0 < outcome < 64 by bits
  claim has_near_end(u8(outcome)) == moves_near and has_far_end(u8(outcome)) == moves_far by bits
  claim has_win(u8(outcome)) == is_win and shard_in(u8(outcome)) == shard by bits
}

proof fn keys_unpack(seen: Layer, is_columns: Bool) {
  claim seen_in(key_of(seen, is_columns)) == seen by bits
  claim is_along_columns(key_of(seen, is_columns)) == (is_columns and not is_full(seen)) by bits
}

spec fn seen_along(position: Layer, is_columns: Bool) -> Layer {
  if is_columns { transpose_layer(position) } else { position }
}

proof fn ends_are_seen(end: Key) {
  claim seen_in(end) == seen_along(position_of(end), is_along_columns(end))
  claim transpose_layer(seen_in(end)) == seen_along(position_of(end), not is_along_columns(end))
}

spec fn view_of(tray: Tray, cups: Layer, is_columns: Bool) -> View {
  opaque

  claim result.near.direction == :left and result.far.direction == :right

  (near, far) = (Slope.new(tray, near_way(is_columns)), Slope.new(tray, far_way(is_columns)))
  if not is_columns { return View { near, far, cups } }
  View { near: near.transposed(), far: far.transposed(), cups: transpose_layer(cups) }
}

// What a lane does to a position as its axis sees it, a player's tilts do to the position itself.
proof fn views_agree(tray: Tray, cups: Layer, position: Layer, is_columns: Bool) {
  spec view = view_of(tray, cups, is_columns)
  spec seen = seen_along(position, is_columns)
  spec near = tilted(tray, position, near_way(is_columns))
  spec far = tilted(tray, position, far_way(is_columns))
  claim view.near.tilt(seen) == seen_along(near, is_columns)
  claim view.far.tilt(seen) == seen_along(far, is_columns)
  claim (seen_along(near, is_columns) == seen) == (near == position)
  claim (seen_along(far, is_columns) == seen) == (far == position)
  claim is_sorted(seen, view.cups) == is_sorted(position, cups)

  if is_columns {
    tilt.tilting_transposed(Slope.new(tray, :up), position)
    tilt.tilting_transposed(Slope.new(tray, :down), position)
    tilt.transposing_back(position)
    tilt.transposing_back(near)
    tilt.transposing_back(far)
    sorted_when_transposed(position, cups)
  }
}

proof fn sorted_when_transposed(seeds: Layer, cups: Layer) {
  claim is_sorted(transpose_layer(seeds), transpose_layer(cups)) == is_sorted(seeds, cups) by bits
}
