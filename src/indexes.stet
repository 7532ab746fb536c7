// The ways in which rows are found, other than by their keys.
import unicode
import server/store { Index, Indexes }
import ./records { Amendment, Batch, Bottle, Comparison, Entry, Material }

pub data MaterialIndexes { name: Index<Text> }

pub MaterialIndexes is Indexes<Text, Material> {
  fn add_keys(edit self, _id: Text, material: Material) {
    @name.add_unique(unicode.name_key(material.plan.name))
  }
}

pub data BatchIndexes { material: Index<Text> }

pub BatchIndexes is Indexes<Text, Batch> {
  fn add_keys(edit self, _id: Text, batch: Batch) { @material.add(batch.material_id) }
}

pub data BottleIndexes { batch: Index<Text> }

pub BottleIndexes is Indexes<Int, Bottle> {
  fn add_keys(edit self, _number: Int, bottle: Bottle) { @batch.add(bottle.batch_id) }
}

pub data ComparisonIndexes { new_batch: Index<Text> }

pub ComparisonIndexes is Indexes<Text, Comparison> {
  fn add_keys(edit self, _id: Text, comparison: Comparison) {
    @new_batch.add(comparison.new_batch_id)
  }
}

pub data EntryIndexes {
  material: Index<Text>,
  dated: Index<(Text, Moment)>,
  undone: Index<Text>,
  weighed: Index<Int>,
}

pub EntryIndexes is Indexes<Text, Entry> {
  fn add_keys(edit self, _id: Text, entry: Entry) {
    @material.add(entry.material_id)
    @dated.add((entry.material_id, entry.at))
    if entry.reason is :weighing { @weighed.add(entry.bottle) }

    // This key is unique, so no withdrawal can be undone twice.
    if entry.reason is :undo(withdrawal_id) { @undone.add_unique(withdrawal_id) }
  }
}

pub data AmendmentIndexes { material: Index<Text> }

pub AmendmentIndexes is Indexes<Text, Amendment> {
  fn add_keys(edit self, _id: Text, amendment: Amendment) { @material.add(amendment.material_id) }
}
