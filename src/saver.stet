// Loads the workshop, and keeps its save up to date.
import error
import ./game { Game }
import ./save_file { SaveFile }
import ./workshop { Workshop }

type Place = file(SaveFile) | no_home | not_wanted

// `saved` is none if the save may be behind, or is known not to be writable.
pub type Saver { place: Place, saved: Workshop? }

// A new game that reads and writes nothing.
pub fn without_save() -> (Game, Saver) {
  game = Game.new()
  (game, Saver { place: :not_wanted, saved: game.workshop() })
}

// A new game that should be saved, but has nowhere to go.
pub fn without_home() -> (Game, Saver) { (Game.new(), Saver { place: :no_home, saved: none }) }

// A save that's refused gives no Saver, so nothing can write to it.
pub fn load(path: Path) -> (Game, Saver) {
  file = SaveFile.open(path)
  game = if file.contents is some(bytes) { Game.resume(Workshop.decode(bytes)) } else { Game.new() }
  saved = if file.is_locked() { some(game.workshop()) } else { none }
  (game, Saver { place: :file(file), saved })
}

// This is what the screen shows as "not saved".
pub fn Saver.is_unsaved(self) -> Bool { @saved is none }

pub fn Saver.save(edit self, workshop: Workshop) {
  claim @is_unsaved() == fails

  is_unchanged = @saved.take() == workshop
  match edit @place {
    :file(file) => if not is_unchanged or file.was_removed() { file.write(workshop.encode()) }
    :no_home => fail error.other("there's no home folder, so use --save PATH")
    :not_wanted => {}
  }

  @saved = workshop
}
