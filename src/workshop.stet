// What's kept between runs, as it's saved. Nothing here is trusted until `Game.resume` accepts it.
import json { Json }
import ./geometry { Gear }

// A puzzle's ✓ isn't stored. It has one if it has a best train.
pub data Work { gears: List<Gear>, best: List<Gear>? }

// `puzzles` is in the catalog's order, and `open` is a position in it.
pub data Workshop { open: Size, puzzles: List<Work> }
pub Workshop is Json { is_saved = true }

// There's no newline at the end, so that a save that has lost even its last byte can't be read.
pub fn Workshop.encode(self) -> Text { json.encode(self) }

pub fn Workshop.decode(saved: [u8]) -> Workshop { json.decode_saved<Workshop>(saved) }

pub proof fn a_save_reads_back(workshop: Workshop) {
  claim (some(Workshop.decode(workshop.encode())) catch _ { none }) == workshop
}
