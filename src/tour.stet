// Plays through the numbered levels of a set.
import extra/term_ui as ui
import ./generate { LevelNumber }
import ./layout { is_letter_pressed }
import ./play { Card, Play }
import ./score { Place }
import ./search

pub type Tour { set: Int, number: LevelNumber, pub readonly current: Play }
  // A numbered level can be won, and its hints are never unsure.
  claim not search.is_hopeless(@current.game.after(0)) and search.is_small(@current.game.after(0))

pub fn Tour.new(set: Int, number: LevelNumber) -> Tour {
  Tour { set, number, current: Play.new("Level {number}", generate.generate(set, number).level) }
}

pub fn show(edit tour: Tour, card: Card?) {
  if is_letter_pressed('n') or (tour.is_solved() and ui.is_pressed(:enter)) { tour.skip(1) }
  if is_letter_pressed('p') { tour.skip(-1) }
  if is_letter_pressed('q') { ui.quit() }

  next_key = if tour.is_solved() { "Enter" } else { "n" }
  keys = [(next_key, "next level"), ("p", "previous level"), ("q", "quit")]
  play.show(edit tour.current, keys, card)
}

pub fn Tour.place(self) -> Place { :numbered(@set, @number) }

fn Tour.is_solved(self) -> Bool { @current.game.level.is_solved() }

fn Tour.skip(edit self, levels: Int) {
  if @number_after(levels) is some(number) { self = Tour.new(@set, number) }
}

fn Tour.number_after(self, levels: Int) -> LevelNumber? {
  LevelNumber.of(try @number.checked_add(levels))
}

// Returns the options that carry on from here.
pub fn Tour.bookmark(self) -> Text {
  number = @number_after(Int(@is_solved())) else @number
  "--level {number}" + if @set == generate.usual_set { "" } else { " --set {@set}" }
}
