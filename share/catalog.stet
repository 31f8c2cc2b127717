// The lists that the lead keeps, as both the server and the page read them.

pub type EntryName = Text
  where not it.is_blank() and it.char_count() <= 60, "Enter a name of up to 60 characters."

// A complaint, or one of a trait's values.
pub data Choice { key id: Int, name: EntryName, is_retired: Bool }

pub data Trait { key id: Int, name: EntryName, is_retired: Bool, values: List<Choice> }

pub fn Trait.as_choice(self) -> Choice { Choice { id: @id, name: @name, is_retired: @is_retired } }

// Each list is in the order that its entries were added, and includes the retired ones.
pub data Catalog { complaints: List<Choice>, traits: List<Trait> }

pub fn Catalog.find_trait(self, id: Int) -> Trait? { @traits.first_where(it => it.id == id) }

// The name of a complaint or a value. It's blank for the moment that a page has heard of a new one,
// and hasn't yet been sent the new lists.
pub fn Catalog.name_of(self, id: Int) -> Text {
  choices = @complaints + @traits.flat_map(it => it.values)
  found = choices.first_where(it => it.id == id) else return ""
  found.name
}

pub fn Catalog.active_traits(self) -> List<Trait> { @traits.filter(it => not it.is_retired) }

// What the table of calls names a trait's column and its filter.
pub fn trait_filter(trait_id: Int) -> Text { "trait{trait_id}" }

pub const unknown_filter_value = "unknown"

// While this filter has any value, the table leaves out the calls that known issues set aside.
pub const set_aside_filter = "set_aside"
