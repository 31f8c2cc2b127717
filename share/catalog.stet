// The lists that the lead keeps, as both the server and the page read them.

// A complaint, or one of a trait's values.
pub data Choice { key id: Int, name: Text, is_retired: Bool }

pub data Trait { key id: Int, name: Text, is_retired: Bool, values: List<Choice> }

// Each list is in the order that its entries were added, and includes the retired ones.
pub data Catalog { complaints: List<Choice>, traits: List<Trait> }
