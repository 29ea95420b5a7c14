// A rock unit, as the survey describes it.
import ./profile { Profile }

pub table Period | label: Str {
  permian        | "Permian"
  carboniferous  | "Carboniferous"
  devonian       | "Devonian"
  silurian       | "Silurian"
  ordovician     | "Ordovician"
}

// Each kind of rock has its own hatching.
pub type Rock =
  | mudstone
  | shale
  | slate
  | siltstone
  | sandstone
  | grit
  | conglomerate
  | breccia
  | limestone
  | dolostone
  | chert
  | coal
  | lava
  | tuff
  | quartzite

pub table Contact | label: Str {
  gradational     | "Gradational contact"
  sharp           | "Sharp contact"
  unconformity    | "Unconformity"
  unseen          | "Base not seen"
}

pub data Unit {
  key code: Text,
  name: Text,
  period: Period,
  rock: Rock,
  meters: Size,
  base: Contact,
  profile: Profile,
  locality: Text,
  description: Text,
  field_mark: Text,  // Something to look for that none of the tests covers.
}
