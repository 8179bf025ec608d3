// The interning table, which stores each distinct attribute set once and counts its references.
import idmap { Id, IdMap }
import siphash
import ./attributes { Attributes, Label }
import ./labels { LabelIndex, Labeled, Member, Serial }
import ./sparse { ShrinkingMap }

// An IdMap never shrinks, so each set is in a Box, whose memory is freed along with the set.
pub type SetId = Id<Box<StoredSet>>

pub type StoredSet { attributes: Attributes, hash: u64, label: Label, serial: Serial, count: Size }

// Tests clear bits of `mask`, to make hashes collide.
pub data Hasher { secret: [u8; 16], mask: u64 = 0xffff_ffff_ffff_ffff }

fn Hasher.hash(self, attributes: Attributes) -> u64 {
  // No part of the secret or of the set is left out.
  claim result == siphash.siphash(@secret, attributes.encode()) & @mask

  siphash.siphash(@secret, attributes.encode()) & @mask
}

pub type SetTable {
  hasher: Hasher,
  stored: IdMap<Box<StoredSet>> = IdMap.new(),
  buckets: ShrinkingMap<u64, List<SetId>> = ShrinkingMap(),  // the sets that have each hash
  labels: LabelIndex = LabelIndex(),
}
  // A set is only stored while something refers to it.
  claim every id: SetId {
    if @stored.get(id) is some(set) { set.count > 0 }
  }
  // No set is stored twice.
  claim every a: SetId {
    every b: SetId {
      if @stored.get(a) is some(first) and @stored.get(b) is some(second) {
        a == b or first.attributes != second.attributes
      }
    }
  }
  // Each set is in the bucket for its hash under the secret, and the buckets hold nothing else.
  claim every id: SetId {
    if @stored.get(id) is some(set) {
      set.hash == @hasher.hash(set.attributes)
        and @buckets.map.has(set.hash)
        and @buckets.map[set.hash].has(id)
    }
  }
  claim every hash, bucket in @buckets.map {
    every id in bucket { @stored.get(id) is some(set) and set.hash == hash }
  }
  claim every method { @hasher == old @hasher }
  // The index of labels has the stored sets, and no others.
  claim every id: SetId {
    if @stored.get(id) is some(set) {
      set.label == set.attributes.checksum()
        and @labels.member(id) == Member { label: set.label, serial: set.serial }
    } else {
      @labels.member(id) is none
    }
  }
  claim every label: Label { @labels.count_of(label) == count_with_label(@stored, label) }
  // A set keeps its place for as long as it's stored, and a new one comes after all the others.
  claim every method {
    every a: SetId {
      every b: SetId {
        if (old self).count_of(a) > 0 and @count_of(a) > 0 and @count_of(b) > 0 {
          @is_older(a, b) == ((old self).count_of(b) == 0 or (old self).is_older(a, b))
        }
      }
    }
  }

pub spec fn SetTable.is_older(self, a: SetId, b: SetId) -> Bool {
  @stored.get(a) is some(first) and @stored.get(b) is some(second) and first.serial < second.serial
}

// How many stored sets have the label. This looks at the sets, and not at the index.
pub spec fn SetTable.with_label(self, label: Label) -> Int { count_with_label(@stored, label) }

spec fn count_with_label(stored: IdMap<Box<StoredSet>>, label: Label) -> Int {
  stored.values.count(set => set.attributes.checksum() == label)
}

// The set has the label, and has been stored longer than any other that does.
pub spec fn SetTable.is_oldest_with(self, id: SetId, label: Label) -> Bool {
  @attributes_of(id)?.checksum() == label and every other: SetId {
    if @attributes_of(other)?.checksum() == label { other == id or @is_older(id, other) }
  }
}

// Only proofs can see the secret from outside this module.
pub spec fn SetTable.keyed_by(self) -> Hasher { @hasher }

// The tables hold the same sets under the same ids and stored them in the same order, whatever
// their secrets and hashes are.
pub spec fn SetTable.looks_like(self, other: SetTable) -> Bool {
  @size() == other.size() and identical(@labels, other.labels) and every id: SetId {
    @attributes_of(id) == other.attributes_of(id) and @count_of(id) == other.count_of(id)
  }
}

pub proof fn finds_the_same(a: SetTable, b: SetTable, attributes: Attributes) {
  require a.looks_like(b)
  claim a.find(attributes) == b.find(attributes)
}

pub fn SetTable.new(hasher: Hasher) -> SetTable {
  claim result.keyed_by() == hasher
  claim every id: SetId { result.count_of(id) == 0 }

  SetTable { hasher }
}

pub fn SetTable.size(self) -> Size { @stored.size() }

// Returns 0 for a set that isn't stored.
pub fn SetTable.count_of(self, id: SetId) -> Size { @stored.get(id)?.count else 0 }

pub fn SetTable.attributes_of(self, id: SetId) -> read Attributes? {
  claim (result is not none) == (@count_of(id) > 0)

  (try @stored.get(id)).attributes
}

pub fn SetTable.find(self, attributes: Attributes) -> SetId? {
  claim if result is some(id) { @attributes_of(id) == attributes }
  claim if result is none {
    every id: SetId { @attributes_of(id) != attributes }
  }

  // Different sets can have the same hash, so it's the attributes that decide.
  for id in try @buckets.get(@hasher.hash(attributes)) {
    if @stored.at(id).attributes == attributes { return id }
  }

  none
}

pub fn SetTable.find_label(self, label: Label) -> Labeled? {
  claim if result is some(found) {
    found.sets == @with_label(label) and @is_oldest_with(found.oldest, label)
  }

  claim if result is none {
    every id: SetId { @attributes_of(id)?.checksum() != label }
  }

  @labels.find(label)
}

// Adds a reference to the set with these attributes, which is stored if it's new.
pub fn SetTable.acquire(edit self, attributes: Attributes) -> SetId {
  claim @attributes_of(result) == attributes
  claim every id: SetId { @count_of(id) == (old self).count_of(id) + Int(id == result) }
  claim every id: SetId {
    if (old self).count_of(id) > 0 { @attributes_of(id) == (old self).attributes_of(id) }
  }

  if @find(attributes) is some(id) {
    @retain(id)
    return id
  }

  hash = @hasher.hash(attributes)
  label = attributes.label()
  id = @stored.add_by(new_id => {
    Box.of(StoredSet { attributes, hash, label, serial: @labels.add(new_id, label), count: 1 })
  })

  @buckets.get_or_insert(hash, []).push(id)
  id
}

// Adds a reference to a set that already has one.
pub fn SetTable.retain(edit self, id: SetId) {
  proved require @count_of(id) > 0
  claim every other: SetId {
    @count_of(other) == (old self).count_of(other) + Int(other == id)
  }

  claim every other: SetId { @attributes_of(other) == (old self).attributes_of(other) }

  @stored.at(id).count += 1
}

// Gives up a reference, and frees the set if that was its last. Nothing else frees one.
pub fn SetTable.release(edit self, id: SetId) {
  proved require @count_of(id) > 0
  claim every other: SetId {
    @count_of(other) == (old self).count_of(other) - Int(other == id)
  }

  claim every other: SetId {
    if @count_of(other) > 0 { @attributes_of(other) == (old self).attributes_of(other) }
  }

  edit set = @stored.at(id)
  set.count -= 1
  if set.count > 0 { return }

  @labels.remove(id, set.label, set.serial)
  hash = set.hash
  edit bucket = @buckets.get(hash) else never
  bucket.retain(other => other != id)
  if bucket.is_empty() { @buckets.remove(hash) }
  free(edit @stored, id)
}

// This is a function of its own so that the prover can follow the counts through the removal.
fn free(edit stored: IdMap<Box<StoredSet>>, id: SetId) {
  proved require stored.has(id)
  claim every label: Label {
    count_with_label(stored, label)
      == count_with_label(old stored, label)
        - Int((old stored).at(id).attributes.checksum() == label)
  }

  _ = stored.remove(id)
}
