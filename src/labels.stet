// Which stored sets have each label. Anyone can craft any number of sets that share one, so nothing
// here walks through them.
import sorted { SortedMap }
import ./attributes { Label }
import ./sets { SetId }
import ./sparse

// Each set that's stored has the next serial. Ids don't show that order, since they reuse slots.
pub type Serial = Size

// How many sets have a label, and which of them has been stored longest.
pub data Labeled { sets: Size, oldest: SetId }

pub type LabelIndex {
  by_label: Map<Label, Labeled> = Map(),
  peak: Size = 0,
  younger: SortedMap<(Label, Serial), SetId> = SortedMap.new(),  // all but each label's oldest
  last_serial: Serial = 0,
}

pub fn LabelIndex.new() -> LabelIndex { LabelIndex {} }

pub fn LabelIndex.find(self, label: Label) -> Labeled? { @by_label.get(label) }

// Adds a set that has just been stored, and returns the serial that it's removed by.
pub fn LabelIndex.add(edit self, id: SetId, label: Label) -> Serial {
  @last_serial += 1
  edit labeled = @by_label.get_or_insert(label, Labeled { sets: 0, oldest: id })
  if labeled.sets > 0 { _ = @younger.put((label, @last_serial), id) }
  labeled.sets += 1
  @last_serial
}

pub fn LabelIndex.remove(edit self, id: SetId, label: Label, serial: Serial) {
  edit labeled = @by_label[label]
  labeled.sets -= 1
  if labeled.sets == 0 {
    @by_label.swap_remove(label)
    sparse.shrink(edit @by_label, edit @peak)
  } else if labeled.oldest == id {
    next = copy (@younger.iter().at_least((label, 0)).first() else never)
    labeled.oldest = next.value
    _ = @younger.remove(next.key)
  } else {
    _ = @younger.remove((label, serial))
  }
}
