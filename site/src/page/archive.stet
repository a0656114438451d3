// The castles that have been taken down. Undo isn't enough for those, since a reload or another
// tab's work empties it.
import json { Json }
import storage
import ../rules/code
import ../rules/grid { CellSet }
import ../rules/samples { Sample }

data Archive { codes: List<Text> = [] }
Archive is Json

live saved = storage.slot("archive", Archive {})

// The latest comes first.
pub live castles = @saved.value.codes.filter_map(text => code.decode(text))

pub fn is_own_work(stones: CellSet) -> Bool {
  not stones.is_empty()
    and stones != samples.starter
    and not Sample.all.any(sample => sample.stones() == stones)
}

// Nothing is ever dropped, or opening enough links would push out someone's own castle.
pub fn keep(stones: CellSet) {
  if not is_own_work(stones) { return }
  text = code.encode(stones)
  @saved.change(it => {
    it.codes.retain(other => other != text)
    it.codes.insert(0, text)
  })
}
