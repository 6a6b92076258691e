// The screen on which a level is played.
import extra/term_ui as ui
import ./game { Game, Hint }
import ./grid { Direction, Layer }
import ./layout { Message, is_letter_pressed, tilts }
import ./level { Level }
import ./score { Manner, Player, Score }
import ./search { takes_at_least }
import ./tilt { Slope }

const frame_time = 35ms

// Seeds that are still being shown on their way. The game itself is already at the end of the tilt.
type Slide { slope: Slope, shown: Layer, start: ProofOnly<Layer>, frames: ProofOnly<Size> }
  claim @frames < grid.side - 1 and @shown == @slope.frame(@start, @frames)

pub type Play {
  title: Text,
  pub readonly game: Game,
  // The length of a shortest solution, if one was found.
  fewest: Size?,
  // It's kept until the seeds move, so that holding the key down doesn't repeat the search.
  hint: Hint? = none,
  slide: Slide? = none,
  // How a win would count.
  pub readonly manner: Manner = :alone,
}
  // The best possible score can be had from the level's start, and no better one can.
  claim if @fewest is some(fewest) {
    takes_at_least(@game.after(0), fewest)
      and any moves: List<Direction> { moves.size == fewest and search.wins(@game.after(0), moves) }
  }
  // The hint that's showing is true of the game as it is now.
  claim if @hint is some(hint) { @game.bears_out(hint, search.usual_limit) }
  claim if search.is_small(@game.after(0)) { @hint is not some(:unsure(_) | :deep_dead_end(_)) }
  // An animation is on its way to where the seeds really are.
  claim if @slide is some(slide) { slide.slope.tilt(slide.start) == @game.level.seeds }

pub fn Play.new(title: Str, level: Level) -> Play {
  claim result.game.after(0) == level

  game = Game.new(level)
  match game.hint() {
    :tilt(_, fewest) => Play { title, game, fewest }
    // Warn the player if a friend's level isn't known to be fair.
    hint => Play { title, game, fewest: none, hint }
  }
}

// What's shown when there's a scorebook. `win` is the score of the win that's on the tray.
pub data Card { player: Player, best: Score?, win: Score? }

fn Card.notes(self) -> List<Text> {
  ["Player: {@player}", "Your best on this level:", @best?.text() else "no win yet", ""]
}

const own_keys = [("←↑↓→", "tilt (or w a s d)"), ("h", "hint"), ("u", "undo"), ("r", "restart")]

// `more_keys` are those that the caller handles.
pub fn show(edit play: Play, more_keys: [(Str, Str)], card: Card? = none) {
  claim play.game.after(0) == (old play).game.after(0)

  // Nothing that a player does takes a hint back.
  claim if old play.manner == :hinted { play.manner == :hinted }

  for direction in Direction.all {
    if ui.is_pressed(layout.arrow_key(direction))
        or is_letter_pressed(layout.letter_key(direction)) {
      play.tilt(direction)
    }
  }

  if is_letter_pressed('h') {
    play.manner = :hinted
    if play.hint is none { play.hint = play.game.hint() }
  }

  if is_letter_pressed('u') and play.game.undo() { (play.hint, play.slide) = (none, none) }
  if is_letter_pressed('r') {
    play.game.restart()
    (play.hint, play.slide) = (none, none)
  }

  if play.slide is not none and ui.every("slide", frame_time) { play.animate() }

  shown = Level { ..play.game.level, seeds: play.slide?.shown else play.game.level.seeds }
  keys = own_keys[..] + more_keys
  layout.show(play.heading(), shown, none, keys, play.message(card?.win), card?.notes() else [])
}

fn Play.tilt(edit self, direction: Direction) {
  before = @game.level.seeds
  if not @game.tilt(direction) { return }
  slope = Slope.new(@game.level.tray, direction)
  @hint = none
  @slide = Slide { slope, shown: before, start: proof_only(before), frames: proof_only(0) }
  @animate()
}

fn Play.animate(edit self) {
  // Each call counts a frame, so an animation is over by its seventh.
  claim if @slide is some(now) { old @slide is some(was) and now.frames == was.frames + 1 }

  slide = @slide else return
  shown = slide.slope.nudge(slide.shown)
  proof tilt.animations_end(slide.slope, slide.start)
  @slide = if shown == @game.level.seeds {
    none
  } else {
    Slide { ..slide, shown, frames: proof_only(slide.frames + 1) }
  }
}

fn Play.is_unbeatable(self) -> Bool {
  claim if result { takes_at_least(@game.after(0), @game.past.size) }

  @game.past.size == @fewest
}

fn Play.heading(self) -> Text {
  best = if @fewest is some(fewest) { "    Best possible: {fewest}" } else { "" }
  "{@title}    Tilts: {@game.past.size}{best}"
}

fn Play.message(self, win: Score?) -> Message {
  used = @game.past.size
  if @game.is_won() and @slide is none {
    praise = if @is_unbeatable() { "Nobody can beat that!" } else { "Well done!" }
    reward = if win is some(won) { "\nYou earn {score.stars(won.stars)}." } else { "" }
    return Message { text: "★ All sorted in {tilts(used)}. {praise} ★{reward}", tone: :good }
  }

  hint = @hint
    else return Message { text: "Tilt the tray until every seed rests in a cup of its size." }
  match hint {
    :already_solved => Message { text: "No seed needs to move." }
    :tilt(direction, count) => Message {
      text: "Try tilting {direction.name}. You can win in {tilts(count)}.",
      tone: :good,
    }
    :dead_end(count) => Message {
      text: "It's hopeless from here. Undo {tilts(count)} and try another way.",
      tone: :bad,
    }
    :deep_dead_end(count) => Message {
      text: "It's hopeless from here. Undo {tilts(count)}, but that may not be enough.",
      tone: :bad,
    }
    :impossible => Message { text: "This level is hopeless: no tilts can sort it.", tone: :bad }
    :unsure(count) => layout.not_sure(count)
  }
}
