// How the names of people, areas and tables are tidied, and which of them count as the same.
import unicode

// Drops extra spaces, since a page draws any run of them as one.
pub fn tidied(name: Str) -> Text { unicode.words(name).join(" ") }

// People's and areas' names are the same if they differ only in capitals or extra spaces.
pub fn name_key(name: Str) -> Text { unicode.name_key(tidied(name)) }

// This keeps the spaces inside a name. Tables were once saved untidied, so two may differ only in
// those, and their unique index would refuse to open them under `name_key`. A table's name is now
// tidied before it's looked up or saved.
pub fn table_name_key(name: Str) -> Text { unicode.name_key(name) }
