// Which stored sets have each label. Anyone can craft any number of sets that share one, so nothing
// here walks through them.
import ./attributes { Label }
import ./sets { SetId }
import ./sparse { PackedMap, ShrinkingMap }

// Each set that's stored has the next serial. Ids don't show that order, since they reuse slots.
pub type Serial = Size

// How many sets have a label, and which of them has been stored longest.
pub data Labeled { sets: Size, oldest: SetId }

pub type LabelIndex {
  by_label: ShrinkingMap<Label, Labeled> = ShrinkingMap(),
  younger: PackedMap<(Label, Serial), SetId> = PackedMap(),  // all but each label's oldest
  pub readonly last_serial: Serial = 0,
  members: ProofOnly<SpecMap<SetId, Member>> = proof_only(SpecMap<SetId, Member>()),
}
  // Each set is its label's oldest, or else comes after that one and is in `younger`.
  claim every id: SetId {
    if @member(id) is some(member) {
      member.serial <= @last_serial
        and @by_label.get(member.label) is some(labeled)
        and (labeled.oldest == id or @younger.get((member.label, member.serial)) == id)
    }
  }
  claim every entry in @younger.map.entries() {
    @member(entry.value) == Member { label: entry.key.0, serial: entry.key.1 }
      and @by_label.get(entry.key.0) is some(labeled)
      and @member(labeled.oldest) is some(oldest)
      and oldest.serial < entry.key.1
  }
  claim every label, labeled in @by_label.map {
    @member(labeled.oldest) is some(oldest)
      and oldest.label == label
      and labeled.sets == 1 + @younger.map.entries().count(entry => entry.key.0 == label)
  }

pub data Member { label: Label, serial: Serial }

// Returns none unless the set has been added, and hasn't been removed.
pub spec fn LabelIndex.member(self, id: SetId) -> Member? { @members.get(id) }

pub spec fn LabelIndex.count_of(self, label: Label) -> Int { @by_label.get(label)?.sets else 0 }

pub fn LabelIndex.new() -> LabelIndex {
  claim every id: SetId { result.member(id) is none }
  claim every label: Label { result.count_of(label) == 0 }

  LabelIndex {}
}

pub fn LabelIndex.find(self, label: Label) -> Labeled? {
  claim (result?.sets else 0) == @count_of(label)
  claim if result is some(found) { @member(found.oldest)?.label == label }
  claim every id: SetId {
    if @member(id) is some(member) and member.label == label {
      result is some(found)
        and @member(found.oldest) is some(oldest)
        and (id == found.oldest or oldest.serial < member.serial)
    }
  }

  @by_label.get(label)
}

// Adds a set that has just been stored, and returns the serial that it's removed by.
pub fn LabelIndex.add(edit self, id: SetId, label: Label) -> Serial {
  proved require @member(id) is none
  claim result == @last_serial and result > old @last_serial
  claim every other: SetId {
    @member(other)
      == if other == id { some(Member { label, serial: result }) } else { (old self).member(other) }
  }

  claim every other: Label {
    @count_of(other) == (old self).count_of(other) + Int(other == label)
  }

  @last_serial += 1
  @members = proof_only(@members.with_entry(id, Member { label, serial: @last_serial }))
  edit labeled = @by_label.get_or_insert(label, Labeled { sets: 0, oldest: id })
  if labeled.sets > 0 { @younger.put((label, @last_serial), id) }
  labeled.sets += 1
  @last_serial
}

pub fn LabelIndex.remove(edit self, id: SetId, label: Label, serial: Serial) {
  proved require @member(id) == Member { label, serial }
  claim @last_serial == old @last_serial
  claim every other: SetId {
    @member(other) == if other == id { none } else { (old self).member(other) }
  }

  claim every other: Label {
    @count_of(other) == (old self).count_of(other) - Int(other == label)
  }

  @members = proof_only(@members.without(id))
  edit labeled = @by_label.get(label) else never
  labeled.sets -= 1
  if labeled.sets == 0 {
    @by_label.remove(label)
    return
  }

  if labeled.oldest == id {
    next = copy (@younger.map.iter().at_least((label, 0)).first() else never)
    labeled.oldest = next.value
    @younger.remove(next.key)
  } else {
    @younger.remove((label, serial))
  }
}
