// A specimen is one animal. They're numbered from 1, in the order that they were created.
pub type SpecimenId = Int

// The blocks that are in none have the same screens as a specimen, under this number and name.
pub const no_specimen: SpecimenId = 0
pub const no_specimen_name = "No specimen"
