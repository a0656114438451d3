// The castles that have been taken down. Undo isn't enough for those, since a reload or another
// tab's work empties it.
import json { Json }
import storage
import ../rules/code
import ../rules/grid { CellSet }
import ../rules/samples { Sample }

data Archive { codes: List<Text> = [] }
Archive is Json

const trial_key = "archive.trial"

live saved = storage.slot("archive", Archive {})

// The latest comes first.
pub live castles = @saved.value.codes.filter_map(text => code.decode(text))

pub fn is_own_work(stones: CellSet) -> Bool {
  not stones.is_empty()
    and stones != samples.starter
    and not Sample.all.any(sample => sample.stones() == stones)
}

// Returns whether the castle can be had again after a reload, as a ready-made one always can.
// Nothing is ever dropped, or opening enough links would push out someone's own castle.
pub fn keep(stones: CellSet) -> Bool {
  if not is_own_work(stones) { return true }
  text = code.encode(stones)
  if has_room_for(text) {
    @saved.change(it => {
      it.codes.retain(other => other != text)
      it.codes.insert(0, text)
    })
  }

  @saved.value.codes.has(text) and not @saved.has_failed
}

// A slot holds on to a change that it couldn't save. Bring back would then offer a copy that a
// reload loses, and stop hearing of other tabs' copies. So this tries the room out first.
fn has_room_for(text: Text) -> Bool {
  fits = Storage.set(:local, trial_key, json.encode(Archive { codes: [text] }))
  _ = Storage.set(:local, trial_key, none)
  fits
}
