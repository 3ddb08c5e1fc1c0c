// What the user chose for a shuffle, and what that means for a pile.
import ./batch
import ./field { Field, FieldNumber }
import ./pile { Pile }
import ./plan { Plan }
import ./quotes { Format }

// Records are grouped by the field whose number is `key`, if there is one.
pub data Settings { plan: Plan, format: Format, key: FieldNumber?, temp_folder: Path }

pub fn Settings.group_by(self) -> Field? { Field { number: try @key, format: @format } }

pub fn Settings.cost_of(self, pile: Pile) -> Int {
  batch.cost(pile.whole_size(), pile.whole_records(), @group_by())
}

pub fn Settings.fits(self, bytes: Size, records: Size) -> Bool {
  batch.cost(bytes, records, @group_by()) <= @plan.room
}

// Scattering such a pile would never make it smaller, and it has only one order anyway.
pub fn Settings.is_one_group(self, pile: Pile) -> Bool {
  pile.records == 1 or (@group_by() is some(by) and pile.has_one_key(by, @plan, @temp_folder))
}
