// The castles that have been taken down. Undo isn't enough for those, since a reload or another
// tab's work empties it.
import storage
import ../rules/code
import ../rules/grid { CellSet }
import ../rules/samples { Sample }

live saved = storage.slot("archive", List<Text>())

// The latest comes first.
pub live castles = @saved.value.filter_map(text => code.decode(text))

pub fn is_own_work(stones: CellSet) -> Bool {
  not stones.is_empty()
    and stones != samples.starter
    and not Sample.all.any(sample => sample.stones() == stones)
}

// Nothing is ever dropped, or opening enough links would push out someone's own castle.
pub fn keep(stones: CellSet) {
  if not is_own_work(stones) { return }
  text = code.encode(stones)
  @saved.change(it => {
    it.retain(other => other != text)
    it.insert(0, text)
  })
}
